// Weighing with a session. This is the only place that sends a token.
import ./gateway { Gateway, Problem, Weighing }
import ./pairing { Session }

pub type NotWeighed = token_ran_out | failed(Problem)

pub fn weigh(gateway: Gateway, session: Session, deadline: Duration) -> Weighing {
  // A token goes to its own balance, in a request that has to end before the token is out of date.
  claim before Gateway.weigh(_, balance, token, time_limit) {
    balance == session.balance
      and identical(token, session.token)
      and last time_until(session.usable_until) returned left
      and left > 0s
      and time_limit <= left
  }

  claim if succeeds { last Gateway.weigh returned result }

  time_left = time_until(session.usable_until)
  if time_left <= 0s { fail NotWeighed.token_ran_out }

  // Looking at the clock isn't enough, since a slow connection could hold the token back until it's
  // too late to send.
  gateway.weigh(session.balance, session.token, min(deadline, time_left)) catch problem {
    if problem is :too_slow and time_until(session.usable_until) <= 0s {
      fail NotWeighed.token_ran_out
    }

    fail NotWeighed.failed(problem)
  }
}

fn time_until(end: MonotonicTime) -> Duration {
  claim last Clock.monotonic() returned now and result == end - now

  end - Clock.monotonic()
}
