// Weighing with a session. This is the only place that sends a token. Each layer calls the one
// above it, and adds one thing:
// - `Gateway.request_weight` sends one request, and reads its reply.
// - `weigh_once` keeps that request within its deadline and its token's life.
// - `weigh_with_retries` tries again after a busy reply. One call of it is an "ask".
// - `weigh_until_stable` asks again after an unstable weight.
import tasks
import ./busy { wait_out }
import ./gateway { Gateway, Weighing }
import ./pairing { Session }
import ./replies { Problem }
import ./timing { due_in, time_until }

const settle_interval = 500ms

pub type NotWeighed = token_ran_out | unsettled | failed(Problem)

pub fn weigh_once(gateway: Gateway, session: Session, deadline: Duration) -> Weighing {
  // A token goes to its own balance, in a request that has to end before the token is out of date.
  claim before Gateway.request_weight(_, balance, token, due) {
    balance == session.balance
      and identical(token, session.token)
      and last time_until(session.usable_until) returned left
      and left > 0s
      and due <= session.usable_until
  }

  // It has the whole of its own deadline, unless the token runs out first.
  claim before Gateway.request_weight(_, _, _, due) {
    last due_in(deadline) returned own_end and due == min(own_end, session.usable_until)
  }

  claim if succeeds { last Gateway.request_weight returned result }
  claim if fails NotWeighed.failed(problem) { Gateway.request_weight failed problem }
  claim every Gateway.request_weight failed problem {
    problem is :too_slow or fails NotWeighed.failed(problem)
  }

  claim never fails NotWeighed.unsettled
  claim if fails NotWeighed.token_ran_out {
    last time_until(session.usable_until) returned left and left <= 0s
  }

  if time_until(session.usable_until) <= 0s { fail NotWeighed.token_ran_out }

  // Looking at the clock isn't enough, since a slow connection could hold the token back until it's
  // too late to send.
  due = min(due_in(deadline), session.usable_until)
  gateway.request_weight(session.balance, session.token, due) catch problem {
    if problem is :too_slow and time_until(session.usable_until) <= 0s {
      fail NotWeighed.token_ran_out
    }

    fail NotWeighed.failed(problem)
  }
}

// Weighs, and again after each busy reply while retries are left. Each try has the whole
// `deadline`, and no retry starts after `settle_end`.
pub fn weigh_with_retries(
  gateway: Gateway,
  session: Session,
  deadline: Duration,
  settle_end: MonotonicTime? = none,
) -> Weighing {
  // It only weighs again after a busy reply, once that reply's wait is over, and not too often.
  claim before weigh_once {
    weigh_once never returned _ and every weigh_once failed failure { failure is :failed(:busy(_)) }
  }

  claim before weigh_once {
    after weigh_once failed :failed(:busy(reply)) { wait_out(session.balance, reply) returned true }
  }

  claim weigh_once.calls.size <= gateway.busy_retries + 1

  // It only gives up on a busy gateway with no retries left, or no time left to settle.
  claim if fails NotWeighed.failed(:busy(reply)) {
    weigh_once.calls.size == gateway.busy_retries + 1
      or (settle_end is some(end) and last time_until(end) returned left and left <= reply.wait)
  }

  claim before weigh_once {
    if weigh_once called and settle_end is some(end) {
      last time_until(end) returned left and left > 0s
    }
  }

  // A token that has run out may be replaced by a new pairing, so that has to wait too.
  claim if fails NotWeighed.token_ran_out {
    after weigh_once failed :failed(:busy(reply)) { wait_out(session.balance, reply) returned true }
  }

  // Each try is the same request, and any answer but a busy one is passed on.
  claim before weigh_once(_, used, given) { identical(used, session) and given == deadline }
  claim if succeeds {
    last Gateway.request_weight(_, session.balance, _, _) returned result
  }

  claim before Gateway.request_weight(_, asked, _, _) { asked == session.balance }
  claim every Gateway.request_weight(_, asked, _, _) returned reading {
    asked == session.balance and succeeds and result == reading
  }

  claim never fails NotWeighed.unsettled
  claim every weigh_once failed failure { failure is :failed(:busy(_)) or fails failure }
  claim if fails NotWeighed(failure) {
    failure is :failed(:interrupted) or weigh_once failed failure
  }

  for _ in 0..gateway.busy_retries {
    return weigh_once(gateway, session, deadline) catch :failed(:busy(reply)) {
      if is_too_late(reply.wait, settle_end) { fail NotWeighed.failed(:busy(reply)) }

      // The wait isn't cut short when the token runs out, or a new pairing would begin during it.
      if not wait_out(session.balance, reply) { fail NotWeighed.failed(:interrupted) }

      // A wait can run over, as it does if the program is suspended.
      if is_too_late(0s, settle_end) { fail NotWeighed.failed(:busy(reply)) }
      continue
    }
  }

  weigh_once(gateway, session, deadline)
}

fn is_too_late(wait: Duration, settle_end: MonotonicTime?) -> Bool {
  settle_end is some(end) and time_until(end) <= wait
}

// Asks until a weight is stable. `deadline` is for each ask.
pub fn weigh_until_stable(
  gateway: Gateway,
  session: Session,
  deadline: Duration,
  settle_deadline: Duration,
) -> Weighing {
  claim before weigh_once(_, used, given) { identical(used, session) and given == deadline }

  // It only asks again after an unstable weight. That ask only starts while the clock shows time
  // left to settle, and its retries are held to the same end.
  claim before weigh_with_retries {
    weigh_with_retries never called
      or (last weigh_with_retries returned reading and not reading.stable)
  }

  claim before weigh_with_retries(_, _, _, settle_end) {
    any start_settling(given) returned end {
      given == settle_deadline
        and settle_end == some(end)
        and (weigh_with_retries never called or (last time_until(end) returned left and left > 0s))
    }
  }

  claim before start_settling { weigh_once never called }

  // The first stable weight is the result, however late it is, and any failure ends the asking.
  claim if succeeds {
    result.stable and last Gateway.request_weight(_, session.balance, _, _) returned result
  }

  claim before Gateway.request_weight(_, asked, _, _) { asked == session.balance }
  claim every Gateway.request_weight(_, asked, _, _) returned reading {
    asked == session.balance and if reading.stable { succeeds and result == reading }
  }

  claim every weigh_with_retries failed failure { fails failure }
  claim if fails NotWeighed.unsettled {
    any start_settling(given) returned end {
      given == settle_deadline and last time_until(end) returned left and left <= 0s
    }
  }

  end = start_settling(settle_deadline)
  loop {
    reading = weigh_with_retries(gateway, session, deadline, end)
    if reading.stable { return reading }

    // An interruption ends this wait, and then the next ask fails without sending anything.
    _ = tasks.sleep(min(settle_interval, time_until(end)))
    if time_until(end) <= 0s {
      fail if session.usable_until <= end { NotWeighed.token_ran_out } else { NotWeighed.unsettled }
    }
  }
}

// Returns the time after which no further ask may start.
fn start_settling(settle_deadline: Duration) -> MonotonicTime {
  claim last due_in(settle_deadline) returned result

  due_in(settle_deadline)
}
