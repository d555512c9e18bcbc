// How a request for any of the gateway's routes is sent.
part of gateway

const max_body = 64 << 10  // in bytes

// Sends a request for a step of pairing, and again after each busy reply while retries are left.
fn Gateway.post(
  self,
  balance: BalanceId,
  route: Route,
  request: StepRequest,
  due: MonotonicTime,
  may_be_pending: Bool = false,
) -> web.Response {
  // It only sends again after a busy reply, once that reply's wait is over, and not too often.
  claim before send {
    send never returned _ and every send failed problem { problem is :busy(_) }
  }

  claim before send {
    after send failed :busy(reply) { wait_out(balance, reply) returned true }
  }

  claim send.calls.size <= @busy_retries + 1
  claim if fails Problem.busy(_) { send.calls.size == @busy_retries + 1 }

  // A missed deadline sends the caller back to the first step, so that has to wait too.
  claim if fails Problem.too_slow {
    after send failed :busy(reply) { wait_out(balance, reply) returned true }
  }

  // Each try is the same request, and any answer but a busy one is passed on.
  claim before send(_, asked, sent, given, _) {
    asked == path_to(balance, route)
      and given == due
      and any json.encode<StepRequest>(encoded) returned text {
        encoded == request and sent.body is :json(sent_text) and sent_text == text
      }
  }

  claim every send failed problem { problem is :busy(_) or fails problem }
  claim if succeeds {
    last send returned response
      and is_good(response.status, may_be_pending)
      and identical(result, response)
  }

  (path, body) = (path_to(balance, route), json.encode(request))
  call = web.Request { method: "POST", body: :json(body) }
  for _ in 0..@busy_retries {
    return send(@api, path, call, due, may_be_pending) catch :busy(reply) {
      // The wait isn't cut short at `due`, or the next attempt would come back too soon.
      if not wait_out(balance, reply) { fail Problem.interrupted }
      continue
    }
  }

  send(@api, path, call, due, may_be_pending)
}

// Sends one request, and returns its reply if that's a good one that came in time.
fn send(
  api: web.Client,
  path: Url,
  request: web.Request,
  due: MonotonicTime,
  may_be_pending: Bool = false,
) -> web.Response {
  // The request goes out as it was given, and only by way of the function that keeps it to `due`.
  claim never uses web.Client.send except [send_in_time]
  claim never uses tasks except [send_in_time]
  claim before send_in_time(_, _, _, given) { given == due }
  claim before web.Client.send(client, asked, sent) {
    identical(client, web.Client { ..api, network: client.network })
      and asked == path
      and identical(sent.body, request.body)
  }

  // A reply that comes in time is judged, and that verdict stands.
  claim every send_in_time failed problem { fails problem }
  claim after send_in_time returned _ { judge called }
  claim before judge(judged, given) {
    last send_in_time returned reply and identical(judged, reply) and given == may_be_pending
  }

  claim send_in_time.calls.size == 1
  claim every judge failed problem { fails problem }
  claim every judge returned response { succeeds and identical(result, response) }

  judge(send_in_time(api, path, request, due), may_be_pending)
}

// Fails if the deadline or an interruption overtakes the request, and otherwise returns what came.
fn send_in_time(
  api: web.Client,
  path: Url,
  request: web.Request,
  due: MonotonicTime,
) -> web.SendResult {
  // Nothing sleeps between the look at the clock and the request.
  claim before web.Client.send(_, _, sent) { ends_at(sent, due) }
  claim never uses tasks except [web.Client.send, is_interrupted]
  claim before web.Client.send {
    after is_interrupted returned _ { time_until(due) called }
  }

  // The clock is read after the reply. If it's past `due`, the reply is late whatever it says.
  claim after web.Client.send returned _ { time_until(due) called }
  claim if last time_until(due) returned left and left < 0s {
    if was_interrupted() { fails Problem.interrupted } else { fails Problem.too_slow }
  }

  // Nothing is sent after an interruption, and a request that it cuts short has no other reason.
  claim before web.Client.send { last is_interrupted() returned false }
  claim after web.Client.send returned _ { is_interrupted called }
  claim if was_interrupted() and web.Client.send never returned :response(_) {
    fails Problem.interrupted
  }

  // Anything else that comes in time is passed on. A response is, even after an interruption.
  claim web.Client.send.calls.size <= 1
  claim if fails Problem(problem) {
    problem is :too_slow or (problem is :interrupted and was_interrupted())
  }

  claim if succeeds {
    last web.Client.send returned reply and identical(result, reply)
  }

  claim if last web.Client.send returned reply
      and last time_until(due) returned left
      and left >= 0s
      and (reply is :response(_) or not was_interrupted()) {
    succeeds
  }

  if is_interrupted() { fail Problem.interrupted }
  time_limit = time_until(due)
  if time_limit <= 0s { fail Problem.too_slow }

  reply = send_once(api, path, request, time_limit)
  is_late = time_until(due) < 0s

  // An interruption can look like any other failure, but it doesn't undo a reply that came in time.
  if is_interrupted() and (is_late or reply is not :response(_)) { fail Problem.interrupted }
  if is_late { fail Problem.too_slow }

  reply
}

fn send_once(
  api: web.Client,
  path: Url,
  request: web.Request,
  timeout: Duration,
) -> web.SendResult {
  // Without `:once`, the client takes a GET to be safe to repeat, token and all. Without
  // `truncate_body`, an error whose body is damaged or too large would lose its Retry-After.
  call = web.Request { ..request, timeout, effect: :once, max_body, truncate_body: true }

  // On a connection that was kept alive, a close would lose this request, and an extra reply to an
  // earlier one would pass for its own.
  web.Client { ..api, network: web.Network { reuse: :never } }.send(path, call)
}

// Whether the clock has just shown time left before `due`, and the request is limited to that time.
spec fn ends_at(request: web.Request, due: MonotonicTime) -> Bool {
  last time_until(due) returned left and left > 0s and request.timeout == left
}
