// The pairing handshake, and the session that it ends with.
import codec
import system { unquoted_line }
import ./balances { BalanceId }
import ./gateway { Code, Gateway }
import ./interruption { is_interrupted }
import ./replies { Problem }
import ./timing { due_in }
import ./token { Token }

pub type Step = challenge | confirmation | code | token
pub data Deadlines { challenge: Duration, confirmation: Duration, code: Duration, token: Duration }
pub type Attempts = Int where it >= 1
pub data Policy { deadlines: Deadlines, max_attempts: Attempts, safety_margin: Duration }

pub data NotPaired { step: Step, problem: Problem }

// A session shows that its balance finished pairing. A rule in main.stet refuses to weigh with one
// that `attempt` didn't make, or that has been changed since.
pub type Session {
  pub readonly balance: BalanceId,
  pub readonly token: Token,
  pub readonly usable_until: MonotonicTime,  // the token's expiry, less the safety margin
}

// Whether an attempt has returned this very session, with the same token and the same end.
pub spec fn was_paired(session: Session) -> Bool {
  any attempt returned made { identical(made, session) }
}

pub fn pair(gateway: Gateway, balance: BalanceId, policy: Policy) -> Session {
  // Pairing starts again after a missed deadline, for as long as attempts are left, and only then.
  claim before attempt {
    attempt never returned _ and every attempt failed failure { failure.problem is :too_slow }
  }

  claim attempt.calls.size <= policy.max_attempts
  claim if fails NotPaired { problem: :too_slow, .. } { attempt.calls.size == policy.max_attempts }

  // The session, or the reason that there's none, comes from an attempt for this balance.
  claim before attempt(_, asked, given) { asked == balance and given == policy }
  claim succeeds == attempt returned _
  claim if succeeds { was_paired(result) }

  claim if fails NotPaired(failure) { attempt failed failure }
  claim every attempt failed failure { failure.problem is :too_slow or fails failure }

  for _ in 1..policy.max_attempts {
    return attempt(gateway, balance, policy) catch NotPaired { step, problem: :too_slow } {
      announce(balance, "the {step} step missed its deadline, so pairing starts again")
      continue
    }
  }

  attempt(gateway, balance, policy)
}

// Nothing is kept from one attempt to the next, so there's no middle step to go back to.
fn attempt(gateway: Gateway, balance: BalanceId, policy: Policy) -> Session {
  // A step is only taken once the one before it has succeeded, in this same attempt.
  claim before Gateway.await_confirmation(_, asked, challenge, _) {
    last Gateway.request_challenge(_, asked, _) returned challenge
  }

  claim before Gateway.exchange_code(_, asked, challenge, _, _) {
    last Gateway.await_confirmation(_, asked, challenge, _) returned _
  }

  claim before Gateway.request_token(_, asked, challenge, code, _) {
    last Gateway.exchange_code(_, asked, challenge, _, _) returned code
  }

  // Each step has the whole of its own deadline, counted from just before it starts.
  claim before Gateway.request_challenge(_, _, due) {
    last due_in(policy.deadlines.challenge) returned due
  }

  claim before Gateway.await_confirmation(_, _, _, due) {
    last due_in(policy.deadlines.confirmation) returned due
  }

  claim before Gateway.exchange_code(_, _, _, _, due) {
    last due_in(policy.deadlines.code) returned due
  }

  claim before Gateway.request_token(_, _, _, _, due) {
    last due_in(policy.deadlines.token) returned due
  }

  // A step that's late, or that fails in another way, ends the attempt and is named as the reason.
  claim every Gateway.request_challenge failed problem {
    fails NotPaired { step: :challenge, problem }
  }

  claim every Gateway.await_confirmation failed problem {
    fails NotPaired { step: :confirmation, problem }
  }

  claim every Gateway.exchange_code failed problem { fails NotPaired { step: :code, problem } }
  claim every Gateway.request_token failed problem { fails NotPaired { step: :token, problem } }
  claim succeeds == Gateway.request_token returned _

  // Our code is 16 random bytes, drawn in this attempt.
  claim before Gateway.exchange_code(_, _, _, ours, _) {
    last Random.bytes(16) returned drawn and Text(ours) == codec.hex(drawn)
  }

  // The session is this balance's, and ends a margin before a lifetime that is counted from a time
  // before its token was asked for.
  claim before start_of_lifetime { Gateway.request_token never called }
  claim if succeeds {
    result.balance == balance
      and any Gateway.request_token(_, asked, _, _, _) returned grant {
        asked == balance
          and identical(result.token, grant.token)
          and any start_of_lifetime returned start {
            result.usable_until == start + grant.lifetime - policy.safety_margin
          }
      }
  }

  // No step is tried twice.
  claim Gateway.request_challenge.calls.size <= 1 and Gateway.await_confirmation.calls.size <= 1
  claim Gateway.exchange_code.calls.size <= 1 and Gateway.request_token.calls.size <= 1

  deadlines = policy.deadlines
  challenge = gateway.request_challenge(balance, due_in(deadlines.challenge)) catch problem {
    fail NotPaired { step: :challenge, problem }
  }

  announce(balance, "confirm the pairing on its display within {deadlines.confirmation}")
  gateway.await_confirmation(balance, challenge, due_in(deadlines.confirmation)) catch problem {
    fail NotPaired { step: :confirmation, problem }
  }

  ours = Code(codec.hex(Random.bytes(16)))
  theirs = gateway.exchange_code(balance, challenge, ours, due_in(deadlines.code)) catch problem {
    fail NotPaired { step: :code, problem }
  }

  asked_at = start_of_lifetime()
  grant = gateway.request_token(balance, challenge, theirs, due_in(deadlines.token)) catch problem {
    fail NotPaired { step: :token, problem }
  }

  usable_until = asked_at + grant.lifetime - policy.safety_margin
  Session { balance, token: grant.token, usable_until }
}

// Once the run is interrupted, the next step fails without sending anything, so it isn't announced.
fn announce(balance: BalanceId, next: LogLine) {
  if not is_interrupted() { Log.line("{unquoted_line(balance)}: {next}") }
}

// A token's lifetime is counted from the request for it, since the reply may be slow to arrive.
fn start_of_lifetime() -> MonotonicTime {
  claim last Clock.monotonic() returned result

  Clock.monotonic()
}
