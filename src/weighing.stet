// Weighing with a session. This is the only place that sends a token.
import ./gateway { Gateway, Problem, Weighing }
import ./pairing { Session }
import ./timing { due_in, time_until }

pub type NotWeighed = token_ran_out | failed(Problem)

pub fn weigh(gateway: Gateway, session: Session, deadline: Duration) -> Weighing {
  // A token goes to its own balance, in a request that has to end before the token is out of date.
  claim before Gateway.weigh(_, balance, token, due) {
    balance == session.balance
      and identical(token, session.token)
      and last time_until(session.usable_until) returned left
      and left > 0s
      and due <= session.usable_until
  }

  // It has the whole of its own deadline, unless the token runs out first.
  claim before Gateway.weigh(_, _, _, due) {
    last due_in(deadline) returned own_end and due == min(own_end, session.usable_until)
  }

  claim if succeeds { last Gateway.weigh returned result }
  claim if fails NotWeighed.failed(problem) { Gateway.weigh failed problem }
  claim if fails NotWeighed.token_ran_out {
    last time_until(session.usable_until) returned left and left <= 0s
  }

  if time_until(session.usable_until) <= 0s { fail NotWeighed.token_ran_out }

  // Looking at the clock isn't enough, since a slow connection could hold the token back until it's
  // too late to send.
  due = min(due_in(deadline), session.usable_until)
  gateway.weigh(session.balance, session.token, due) catch problem {
    if problem is :too_slow and time_until(session.usable_until) <= 0s {
      fail NotWeighed.token_ran_out
    }

    fail NotWeighed.failed(problem)
  }
}
