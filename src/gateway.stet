// The gateway's HTTP API, which README.md describes. Each call gives up once the time `due` has
// passed or the run is interrupted, and sends nothing after that. Only a busy wait outlasts `due`.
import json { Json }
import tasks
import web
import ./balances { BalanceId }
import ./busy { Retries, wait_out }
import ./interruption { is_interrupted, was_interrupted }
import ./replies { Problem, decode, is_good, judge }
import ./timing { time_until }
import ./token { Token }

const poll_interval = 500ms
const time_for_last_poll = 200ms
const max_body = 64 << 10  // in bytes

pub type Gateway { url: Url, api: web.Client, pub readonly busy_retries: Retries }
  // A request's time limit doesn't cover the wait for its turn under a rate limit.
  claim @api.max_rate is none

pub data Unencrypted {}

// Fails if tokens can't safely be sent to this URL, so that nobody confirms a pairing in vain.
pub fn at(url: Url, busy_retries: Retries) -> Gateway {
  trial_token = Token.seal("trial") else panic("a plain word is a valid token")
  site = web.site(url)
  _ = trial_token.as_bearer(url) catch _ { fail Unencrypted {} }
  Gateway { url, api: web.Client { site }, busy_retries }
}

// ## The steps of pairing
// Each step only asks its own route for its own balance, gives every request the step's own `due`,
// and passes on any problem that `post` reports, such as a late reply. It only succeeds on a 200.

pub type Challenge = distinct Text
pub type Code = distinct Text
pub data Grant { token: Token, lifetime: Duration }

data StepRequest is Json { challenge: Text? = none, code: Text? = none }
data ChallengeReply is Json { challenge: Text }
data CodeReply is Json { code: Text }
data TokenReply is Json { token: Text, lifetime_seconds: Seconds }
type Seconds = Int where it >= 0

pub fn Gateway.request_challenge(self, balance: BalanceId, due: MonotonicTime) -> Challenge {
  claim before send(_, path, _, given) { path == path_to(balance, :challenge) and given == due }
  claim Gateway.post.calls.size <= 1
  claim every Gateway.post failed problem { fails problem }
  claim if succeeds {
    last send returned response
      and response.status == 200
      and last decode<ChallengeReply>(response) returned reply
      and Text(result) == reply.challenge
  }

  response = @post(balance, :challenge, StepRequest {}, due)
  Challenge(decode<ChallengeReply>(response).challenge)
}

// The gateway responds with 202 for as long as the display is still waiting.
pub fn Gateway.await_confirmation(
  self,
  balance: BalanceId,
  challenge: Challenge,
  due: MonotonicTime,
) {
  claim before send(_, path, _, given) { path == path_to(balance, :confirmation) and given == due }

  claim every Gateway.post failed problem { fails problem }
  claim if succeeds { last send returned response and response.status == 200 }

  request = StepRequest { challenge: Text(challenge) }
  while @post(balance, :confirmation, request, due, may_be_pending: true).status == 202 {
    _ = tasks.sleep(pause_between_polls(time_until(due)))
  }
}

fn pause_between_polls(time_left: Duration) -> Duration {
  if time_left <= time_for_last_poll { return time_left }
  min(poll_interval, time_left - time_for_last_poll)
}

// Returns the balance's code.
pub fn Gateway.exchange_code(
  self,
  balance: BalanceId,
  challenge: Challenge,
  ours: Code,
  due: MonotonicTime,
) -> Code {
  claim before send(_, path, _, given) { path == path_to(balance, :code) and given == due }
  claim Gateway.post.calls.size <= 1
  claim every Gateway.post failed problem { fails problem }
  claim if succeeds {
    last send returned response
      and response.status == 200
      and last decode<CodeReply>(response) returned reply
      and Text(result) == reply.code
  }

  request = StepRequest { challenge: Text(challenge), code: Text(ours) }
  Code(decode<CodeReply>(@post(balance, :code, request, due)).code)
}

pub fn Gateway.request_token(
  self,
  balance: BalanceId,
  challenge: Challenge,
  theirs: Code,
  due: MonotonicTime,
) -> Grant {
  claim before send(_, path, _, given) { path == path_to(balance, :token) and given == due }
  claim Gateway.post.calls.size <= 1
  claim every Gateway.post failed problem { fails problem }
  claim if succeeds {
    last send returned response
      and response.status == 200
      and last decode<TokenReply>(response) returned reply
      and any Token.seal(text) returned some(token) {
        text == reply.token and identical(result.token, token)
      }
      and result.lifetime == 1s * reply.lifetime_seconds
  }

  // The reply holds the token in the clear, so only a busy wait is logged, and no problem quotes
  // it.
  claim never uses Log except [web.Http, wait_out]
  claim never uses Stdout except [web.Http]
  claim if fails Problem(problem) { problem is :bad_reply | :interrupted or send failed problem }

  request = StepRequest { challenge: Text(challenge), code: Text(theirs) }
  reply = decode<TokenReply>(@post(balance, :token, request, due))
  token = Token.seal(reply.token) else fail Problem.bad_reply
  Grant { token, lifetime: Duration.from_seconds(reply.lifetime_seconds) }
}

// ## Weighing

pub data Weighing is Json { grams: Grams, stable: Bool }

// A weight stays as the balance wrote it, since its trailing zeros show the balance's precision.
pub type Grams = Text where is_decimal(it)

fn is_decimal(text: Str) -> Bool {
  (whole, fraction) = text.trim_prefix("-").cut('.')
  is_digits(whole) and is_digits(fraction else "0")
}

fn is_digits(text: Str) -> Bool { text != "" and text.bytes.all(byte => byte.is_digit()) }

pub fn Gateway.request_weight(
  self,
  balance: BalanceId,
  token: Token,
  due: MonotonicTime,
) -> Weighing {
  // The token is sent once, and isn't held back by a rate limit or taken elsewhere by a redirect.
  claim before web.Client.send(client, _, request) {
    ends_at(request, due)
      and request.effect is :once
      and client.max_rate is none
      and request.max_redirects == 0
  }

  claim web.Client.send.calls.size <= 1 and web.Http.send.calls.size <= 1

  // The request is for this balance, with this token, and the weight is read from its reply.
  claim before send(api, path, _, _) {
    path == path_to(balance, :weighing)
      and any Token.as_bearer(sent, _) returned auth {
        identical(sent, token) and identical(api.auth, some(auth))
      }
  }

  claim if succeeds {
    last send returned response
      and response.status == 200
      and last decode<Weighing>(response) returned result
  }

  claim every send failed problem { fails problem }

  // The reply may quote the token, even as its weight.
  claim if succeeds { not token.appears_in(result.grams) }
  claim never uses Log except [web.Http]
  claim never uses Stdout except [web.Http]
  claim if fails Problem(problem) { problem is :bad_reply or send failed problem }

  auth = token.as_bearer(@url) catch _ { panic("`at` checked that this URL may have tokens") }
  api = web.Client { ..@api, auth }
  reading = decode<Weighing>(send(api, path_to(balance, :weighing), web.Request {}, due))
  if token.appears_in(reading.grams) { fail Problem.bad_reply }

  reading
}

// ## Requests and replies

type Route = challenge | confirmation | code | token | weighing

fn path_to(balance: BalanceId, route: Route) -> Url { "/balances/{balance}/{route.name}" }

// Sends a request for a step of pairing, and again after each busy reply while retries are left.
fn Gateway.post(
  self,
  balance: BalanceId,
  route: Route,
  request: StepRequest,
  due: MonotonicTime,
  may_be_pending: Bool = false,
) -> web.Response {
  // It only sends again after a busy reply, once that reply's wait is over, and not too often.
  claim before send {
    send never returned _ and every send failed problem { problem is :busy(_) }
  }

  claim before send {
    after send failed :busy(reply) { wait_out(balance, reply) returned true }
  }

  claim send.calls.size <= @busy_retries + 1
  claim if fails Problem.busy(_) { send.calls.size == @busy_retries + 1 }

  // A missed deadline sends the caller back to the first step, so that has to wait too.
  claim if fails Problem.too_slow {
    after send failed :busy(reply) { wait_out(balance, reply) returned true }
  }

  // Each try is the same request, and any answer but a busy one is passed on.
  claim before send(_, asked, sent, given, _) {
    asked == path_to(balance, route)
      and given == due
      and any json.encode<StepRequest>(encoded) returned text {
        encoded == request and sent.body is :json(sent_text) and sent_text == text
      }
  }

  claim every send failed problem { problem is :busy(_) or fails problem }
  claim if succeeds {
    last send returned response
      and is_good(response.status, may_be_pending)
      and identical(result, response)
  }

  (path, body) = (path_to(balance, route), json.encode(request))
  call = web.Request { method: "POST", body: :json(body) }
  for _ in 0..@busy_retries {
    return send(@api, path, call, due, may_be_pending) catch :busy(reply) {
      // The wait isn't cut short at `due`, or the next attempt would come back too soon.
      if not wait_out(balance, reply) { fail Problem.interrupted }
      continue
    }
  }

  send(@api, path, call, due, may_be_pending)
}

// Sends one request, and returns its reply if that's a good one that came in time.
fn send(
  api: web.Client,
  path: Url,
  request: web.Request,
  due: MonotonicTime,
  may_be_pending: Bool = false,
) -> web.Response {
  // The request goes out as it was given, and only by way of the function that keeps it to `due`.
  claim never uses web.Client.send except [send_in_time]
  claim never uses tasks except [send_in_time]
  claim before send_in_time(_, _, _, given) { given == due }
  claim before web.Client.send(client, asked, sent) {
    identical(client, web.Client { ..api, network: client.network })
      and asked == path
      and identical(sent.body, request.body)
  }

  // A reply that comes in time is judged, and that verdict stands.
  claim every send_in_time failed problem { fails problem }
  claim after send_in_time returned _ { judge called }
  claim before judge(judged, given) {
    last send_in_time returned reply and identical(judged, reply) and given == may_be_pending
  }

  claim send_in_time.calls.size == 1
  claim every judge failed problem { fails problem }
  claim every judge returned response { succeeds and identical(result, response) }

  judge(send_in_time(api, path, request, due), may_be_pending)
}

// Fails if the deadline or an interruption overtakes the request, and otherwise returns what came.
fn send_in_time(
  api: web.Client,
  path: Url,
  request: web.Request,
  due: MonotonicTime,
) -> web.SendResult {
  // Nothing sleeps between the look at the clock and the request.
  claim before web.Client.send(_, _, sent) { ends_at(sent, due) }
  claim never uses tasks except [web.Client.send, is_interrupted]
  claim before web.Client.send {
    after is_interrupted returned _ { time_until(due) called }
  }

  // The clock is read after the reply. If it's past `due`, the reply is late whatever it says.
  claim after web.Client.send returned _ { time_until(due) called }
  claim if last time_until(due) returned left and left < 0s {
    if was_interrupted() { fails Problem.interrupted } else { fails Problem.too_slow }
  }

  // Nothing is sent after an interruption, and a request that it cuts short has no other reason.
  claim before web.Client.send { last is_interrupted() returned false }
  claim after web.Client.send returned _ { is_interrupted called }
  claim if was_interrupted() and web.Client.send never returned :response(_) {
    fails Problem.interrupted
  }

  // Anything else that comes in time is passed on. A response is, even after an interruption.
  claim web.Client.send.calls.size <= 1
  claim if fails Problem(problem) {
    problem is :too_slow or (problem is :interrupted and was_interrupted())
  }

  claim if succeeds {
    last web.Client.send returned reply and identical(result, reply)
  }

  claim if last web.Client.send returned reply
      and last time_until(due) returned left
      and left >= 0s
      and (reply is :response(_) or not was_interrupted()) {
    succeeds
  }

  if is_interrupted() { fail Problem.interrupted }
  time_limit = time_until(due)
  if time_limit <= 0s { fail Problem.too_slow }

  reply = send_once(api, path, request, time_limit)
  is_late = time_until(due) < 0s

  // An interruption can look like any other failure, but it doesn't undo a reply that came in time.
  if is_interrupted() and (is_late or reply is not :response(_)) { fail Problem.interrupted }
  if is_late { fail Problem.too_slow }

  reply
}

fn send_once(
  api: web.Client,
  path: Url,
  request: web.Request,
  timeout: Duration,
) -> web.SendResult {
  // Without `:once`, the client takes a GET to be safe to repeat, token and all. Without
  // `truncate_body`, an error whose body is damaged or too large would lose its Retry-After.
  call = web.Request { ..request, timeout, effect: :once, max_body, truncate_body: true }

  // On a connection that was kept alive, a close would lose this request, and an extra reply to an
  // earlier one would pass for its own.
  web.Client { ..api, network: web.Network { reuse: :never } }.send(path, call)
}

// Whether the clock has just shown time left before `due`, and the request is limited to that time.
spec fn ends_at(request: web.Request, due: MonotonicTime) -> Bool {
  last time_until(due) returned left and left > 0s and request.timeout == left
}
