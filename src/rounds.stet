// A round fetches one weighing from each balance on a list, and pairs those that need it. A sample
// is weighed in the same way, but on one balance, and its weight has to settle.
import ./balances { BalanceId }
import ./gateway { Gateway, Weighing }
import ./pairing { NotPaired, Policy, Session, was_paired }
import ./token_cache { TokenCache }
import ./weighing { NotWeighed }

pub data Lab { gateway: Gateway, policy: Policy, weighing_deadline: Duration }

// Where the token for a weighing came from.
pub type Access = paired | reused

pub type Outcome =
  | weighed(Access, Weighing)
  | not_weighed(Access, NotWeighed)
  | not_paired(NotPaired)

pub data Visit { balance: BalanceId, outcome: Outcome }

pub fn run(lab: Lab, edit cache: TokenCache, list: [BalanceId]) -> List<Visit> {
  // The result has each balance once for each time that it's listed, in the list's order.
  claim result.size == list.size and every at, balance in list { result[at].balance == balance }

  claim every visit in result { is_outcome_of(visit.balance, visit.outcome) }
  claim weighing.weigh_until_stable never called

  // No weight that was fetched is lost, even if the run is interrupted. `gateway.send` then fails
  // at once for each balance that's left.
  claim every Gateway.request_weight(_, asked, _, _) returned reading {
    any visit in result {
      visit.balance == asked and has_weight(visit.outcome, reading)
    }
  }

  // Every session that's used or kept was cached already, or comes from a pairing in this round.
  claim before weighing.weigh_once(_, session, _) {
    (old cache).holds(session) or was_paired(session)
  }

  claim only_gains_paired(cache, old cache)

  // Cached tokens are used before any balance is paired. Otherwise they could expire while someone
  // walks to a display, and in a lab that's larger than the cache, each would be pushed out just
  // before its turn.
  var early = List<Outcome?>()
  for balance in list {
    invariant every at, outcome in early {
      if outcome is some(found) { is_outcome_of(list[at], found) }
    }

    // Each weight so far is in `early`, at its own balance's place. The next loop relies on that.
    invariant every Gateway.request_weight(_, asked, _, _) returned reading {
      any at in 0..early.size { list[at] == asked and has_weight(early[at], reading) }
    }

    early.push(reuse_token(lab, edit cache, balance))
  }

  var visits = List<Visit>()
  for at, balance in list {
    invariant every Gateway.request_weight(_, asked, _, _) returned reading {
      any visit in visits {
        visit.balance == asked and has_weight(visit.outcome, reading)
      } or any later in at..list.size { list[later] == asked and has_weight(early[later], reading) }
    }

    invariant only_gains_paired(cache, old cache)

    // The cache is asked again for the sake of a balance that's listed twice.
    outcome = early[at]
      else reuse_token(lab, edit cache, balance)
      else pair_and_weigh(lab, edit cache, balance)
    visits.push(Visit { balance, outcome })
  }

  visits
}

pub fn weigh_sample(
  lab: Lab,
  edit cache: TokenCache,
  balance: BalanceId,
  settle_deadline: Duration,
) -> Outcome {
  // A weight is a stable one that this balance gave during this call, and no stable one is lost.
  claim is_outcome_of(balance, result)
  claim if result is :weighed(_, reading) { reading.stable }
  claim every Gateway.request_weight(_, asked, _, _) returned reading {
    asked == balance and (not reading.stable or has_weight(result, reading))
  }

  claim before weighing.weigh_once(_, session, _) {
    (old cache).holds(session) or was_paired(session)
  }

  claim only_gains_paired(cache, old cache)

  // Nobody is sent to the display a second time, once a pairing has ended.
  claim pairing.pair.calls.size <= 1

  reuse_token(lab, edit cache, balance, settle_deadline)
    else pair_and_weigh(lab, edit cache, balance, settle_deadline)
}

// Returns none if the balance has to be paired.
fn reuse_token(
  lab: Lab,
  edit cache: TokenCache,
  balance: BalanceId,
  settle_deadline: Duration? = none,
) -> Outcome? {
  claim before Gateway.request_weight(_, asked, _, _) { asked == balance }
  claim before weighing.weigh_once(_, session, _) { (old cache).holds(session) }
  claim only_gains_paired(cache, old cache)
  claim if result is some(outcome) { is_outcome_of(balance, outcome) and is_reused(outcome) }
  claim every Gateway.request_weight(_, asked, _, _) returned weight {
    asked == balance and (not is_final(weight, settle_deadline) or has_weight(result, weight))
  }

  claim if result is some(:weighed(_, reading)) { is_final(reading, settle_deadline) }
  claim if settle_deadline is none { weighing.weigh_until_stable never called }

  session = try cache.find(balance, Clock.monotonic())
  reading = fetch_weight(lab, session, settle_deadline) catch failure {
    if not is_token_spent(failure) { return :not_weighed(:reused, failure) }
    cache.forget(balance)
    return none
  }

  :weighed(:reused, reading)
}

fn pair_and_weigh(
  lab: Lab,
  edit cache: TokenCache,
  balance: BalanceId,
  settle_deadline: Duration? = none,
) -> Outcome {
  claim before Gateway.request_weight(_, asked, _, _) {
    asked == balance and Gateway.request_token(_, balance, _, _, _) returned _
  }

  claim before weighing.weigh_once(_, session, _) { was_paired(session) }
  claim only_gains_paired(cache, old cache)
  claim is_outcome_of(balance, result) and not is_reused(result)
  claim every Gateway.request_weight(_, asked, _, _) returned weight {
    asked == balance and (not is_final(weight, settle_deadline) or has_weight(result, weight))
  }

  claim if result is :weighed(_, reading) { is_final(reading, settle_deadline) }
  claim if settle_deadline is none { weighing.weigh_until_stable never called }

  session = Frozen.of(pairing.pair(lab.gateway, balance, lab.policy)) catch failure {
    return :not_paired(failure)
  }

  // The session is only kept after its weighing, so that a refused token doesn't push out another.
  reading = fetch_weight(lab, session, settle_deadline) catch failure {
    if not is_token_spent(failure) { cache.keep(session, Clock.monotonic()) }
    return :not_weighed(:paired, failure)
  }

  cache.keep(session, Clock.monotonic())
  :weighed(:paired, reading)
}

// Without a settle deadline, the first weight will do.
fn fetch_weight(lab: Lab, session: Session, settle_deadline: Duration?) -> Weighing {
  match settle_deadline {
    none => weighing.weigh_with_retries(lab.gateway, session, lab.weighing_deadline)
    some(limit) => weighing.weigh_until_stable(lab.gateway, session, lab.weighing_deadline, limit)
  }
}

fn is_token_spent(failure: NotWeighed) -> Bool { failure is :token_ran_out | :failed(:refused) }

// Whether this weight or this reason came from weighing or pairing this very balance.
spec fn is_outcome_of(balance: BalanceId, outcome: Outcome) -> Bool {
  match outcome {
    :weighed(_, reading) => Gateway.request_weight(_, balance, _, _) returned reading
    :not_weighed(_, reason) => any weighing.weigh_with_retries(_, session, _, _) failed failure {
      session.balance == balance and failure == reason
    }
      or any weighing.weigh_until_stable(_, session, _, _) failed failure {
        session.balance == balance and failure == reason
      }
    :not_paired(reason) => pairing.pair(_, balance, _) failed reason
  }
}

spec fn is_final(reading: Weighing, settle_deadline: Duration?) -> Bool {
  reading.stable or settle_deadline is none
}

spec fn has_weight(outcome: Outcome?, reading: Weighing) -> Bool {
  outcome is some(:weighed(_, kept)) and kept == reading
}

spec fn is_reused(outcome: Outcome) -> Bool {
  outcome is :weighed(:reused, _) | :not_weighed(:reused, _)
}

spec fn only_gains_paired(cache: TokenCache, earlier: TokenCache) -> Bool {
  every session: Session {
    if cache.holds(session) { earlier.holds(session) or was_paired(session) }
  }
}
