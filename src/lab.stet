// Gets a weight from one balance, with its cached token or by pairing it. Rounds and samples both
// do that, and only differ in their `Mode`.
import ./balances { BalanceId }
import ./gateway { Gateway, Weighing }
import ./pairing { NotPaired, Policy, Session, was_paired }
import ./token_cache { TokenCache }
import ./weighing { NotWeighed }

pub data Lab { gateway: Gateway, policy: Policy, weighing_deadline: Duration }

// A round takes the first weight, even if it's unstable, and a sample waits for a stable one.
pub type Mode = first_weight | stable_weight(settle_deadline: Duration)

// Where the token for a weighing came from.
pub type Access = paired | reused

pub type Outcome =
  | weighed(Access, Weighing)
  | not_weighed(Access, NotWeighed)
  | not_paired(NotPaired)

// Returns none if the balance has to be paired.
pub fn Lab.reuse_token(self, edit cache: TokenCache, balance: BalanceId, mode: Mode) -> Outcome? {
  claim before Gateway.request_weight(_, asked, _, _) { asked == balance }
  claim before weighing.weigh_once(_, session, _) { (old cache).holds(session) }
  claim only_gains_paired(cache, old cache)
  claim if result is some(outcome) { is_outcome_of(balance, outcome) and is_reused(outcome) }
  claim every Gateway.request_weight(_, asked, _, _) returned weight {
    asked == balance and (not is_final(weight, mode) or has_weight(result, weight))
  }

  claim if result is some(:weighed(_, reading)) { is_final(reading, mode) }
  claim if mode is :first_weight { weighing.weigh_until_stable never called }

  session = try cache.find(balance, Clock.monotonic())
  reading = @fetch_weight(session, mode) catch failure {
    if not is_token_spent(failure) { return :not_weighed(:reused, failure) }
    cache.forget(balance)
    return none
  }

  :weighed(:reused, reading)
}

pub fn Lab.pair_and_weigh(self, edit cache: TokenCache, balance: BalanceId, mode: Mode) -> Outcome {
  claim before Gateway.request_weight(_, asked, _, _) {
    asked == balance and Gateway.request_token(_, balance, _, _, _) returned _
  }

  claim before weighing.weigh_once(_, session, _) { was_paired(session) }
  claim only_gains_paired(cache, old cache)
  claim is_outcome_of(balance, result) and not is_reused(result)
  claim every Gateway.request_weight(_, asked, _, _) returned weight {
    asked == balance and (not is_final(weight, mode) or has_weight(result, weight))
  }

  claim if result is :weighed(_, reading) { is_final(reading, mode) }
  claim if mode is :first_weight { weighing.weigh_until_stable never called }

  session = Frozen.of(pairing.pair(@gateway, balance, @policy)) catch failure {
    return :not_paired(failure)
  }

  // The session is only kept after its weighing, so that a refused token doesn't push out another.
  reading = @fetch_weight(session, mode) catch failure {
    if not is_token_spent(failure) { cache.keep(session, Clock.monotonic()) }
    return :not_weighed(:paired, failure)
  }

  cache.keep(session, Clock.monotonic())
  :weighed(:paired, reading)
}

fn Lab.fetch_weight(self, session: Session, mode: Mode) -> Weighing {
  match mode {
    :first_weight => weighing.weigh_with_retries(@gateway, session, @weighing_deadline)
    :stable_weight(settle_deadline) =>
      weighing.weigh_until_stable(@gateway, session, @weighing_deadline, settle_deadline)
  }
}

fn is_token_spent(failure: NotWeighed) -> Bool { failure is :token_ran_out | :failed(:refused) }

// Whether this weight or this reason came from weighing or pairing this very balance.
pub spec fn is_outcome_of(balance: BalanceId, outcome: Outcome) -> Bool {
  match outcome {
    :weighed(_, reading) => Gateway.request_weight(_, balance, _, _) returned reading
    :not_weighed(_, reason) => any weighing.weigh_with_retries(_, session, _, _) failed failure {
      session.balance == balance and failure == reason
    }
      or any weighing.weigh_until_stable(_, session, _, _) failed failure {
        session.balance == balance and failure == reason
      }
    :not_paired(reason) => pairing.pair(_, balance, _) failed reason
  }
}

spec fn is_final(reading: Weighing, mode: Mode) -> Bool { reading.stable or mode is :first_weight }

pub spec fn has_weight(outcome: Outcome?, reading: Weighing) -> Bool {
  outcome is some(:weighed(_, kept)) and kept == reading
}

spec fn is_reused(outcome: Outcome) -> Bool {
  outcome is :weighed(:reused, _) | :not_weighed(:reused, _)
}

pub spec fn only_gains_paired(cache: TokenCache, earlier: TokenCache) -> Bool {
  every session: Session {
    if cache.holds(session) { earlier.holds(session) or was_paired(session) }
  }
}
