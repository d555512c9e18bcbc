// What a reply from the gateway means.
import json { Json }
import web
import ./busy { Busy }

// Problems are printed, so none of them holds text from a reply, which might quote a token.
pub type Problem =
  | too_slow
  | unknown_balance
  | refused
  | bad_status(u16)
  | busy(Busy)
  | bad_reply
  | not_reached(LogLine)
  | connection_lost
  | interrupted

// Any status but 200 is an error, apart from a 202 to a request that `may_be_pending`.
pub fn judge(take reply: web.SendResult, may_be_pending: Bool) -> web.Response {
  // A reply is accepted just when it's whole and has a good status.
  claim if old reply is :response(response)
      and is_good(response.status, may_be_pending)
      and not response.truncated {
    succeeds and identical(result, response)
  } else {
    fails
  }

  // An error is known by its status, whatever becomes of the rest of the reply.
  claim if (old reply).status() is some(status) and not is_good(status, may_be_pending) {
    if old reply is :response(response) and Busy.of(response) is some(found) {
      fails Problem.busy(found)
    } else {
      fails problem_of(status)
    }
  }

  // Nothing else passes for a busy reply, so nothing else is retried.
  claim if fails Problem.busy(found) {
    old reply is :response(response) and Busy.of(response) == some(found)
  }

  claim if old reply is :timed_out { fails Problem.too_slow }
  claim if fails Problem.interrupted { old reply is :canceled(_) }

  // The only problem that holds any text is for a request that wasn't sent, and so had no reply.
  claim if fails Problem.not_reached(_) { old reply is :not_sent(_) | :invalid(_) }

  if reply is :response(response) and Busy.of(response) is some(found) { fail Problem.busy(found) }
  if reply.status() is some(status) and status != 200 and not (may_be_pending and status == 202) {
    fail problem_of(status)
  }

  match take reply {
    :response(response) => if response.truncated { fail Problem.bad_reply } else { response }
    :timed_out | :not_sent(:timed_out) | :truncated(_, :timed_out | :stalled | :out_of_time) =>
      fail Problem.too_slow
    :not_sent(cause) => fail Problem.not_reached(cause.reason())
    :invalid(_) => fail Problem.not_reached("the request can't be written as HTTP")
    :too_large(_, _) => fail Problem.bad_reply
    :lost(_) | :truncated(_, _) => fail Problem.connection_lost
    :canceled(_) => fail Problem.interrupted
  }
}

pub spec fn is_good(status: u16, may_be_pending: Bool) -> Bool {
  status == 200 or (may_be_pending and status == 202)
}

table problem_of(status: u16) -> Problem {
  401 or 403        => :refused
  404               => :unknown_balance
  408 or 410 or 504 => :too_slow  // The gateway's own deadline passed before ours.
  else              => :bad_status(status)
}

// A decoding error is dropped because it may quote the reply.
pub fn decode<T: Json + Owned>(response: web.Response) -> T {
  response.parse_json<T>() catch _ { fail Problem.bad_reply }
}
