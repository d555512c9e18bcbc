// The gateway's five routes, which README.md describes. Each call gives up once the time `due` has
// passed or the run is interrupted, and sends nothing after that. Only a busy wait outlasts `due`.
part sending

import json { Json }
import tasks
import web
import ./balances { BalanceId }
import ./busy { Retries, wait_out }
import ./interruption { is_interrupted, was_interrupted }
import ./replies { Problem, decode, is_good, judge }
import ./timing { time_until }
import ./token { Token }

const poll_interval = 500ms
const time_for_last_poll = 200ms

pub type Gateway { url: Url, api: web.Client, pub readonly busy_retries: Retries }
  // A request's time limit doesn't cover the wait for its turn under a rate limit.
  claim @api.max_rate is none

pub data Unencrypted {}

// Fails if tokens can't safely be sent to this URL, so that nobody confirms a pairing in vain.
pub fn at(url: Url, busy_retries: Retries) -> Gateway {
  trial_token = Token.seal("trial") else panic("a plain word is a valid token")
  site = web.site(url)
  _ = trial_token.as_bearer(url) catch _ { fail Unencrypted {} }
  Gateway { url, api: web.Client { site }, busy_retries }
}

type Route = challenge | confirmation | code | token | weighing

fn path_to(balance: BalanceId, route: Route) -> Url { "/balances/{balance}/{route.name}" }

// ## The steps of pairing
// Each step only asks its own route for its own balance, gives every request the step's own `due`,
// and passes on any problem that `post` reports, such as a late reply. It only succeeds on a 200.

pub type Challenge = distinct Text
pub type Code = distinct Text
pub data Grant { token: Token, lifetime: Duration }

data StepRequest is Json { challenge: Text? = none, code: Text? = none }
data ChallengeReply is Json { challenge: Text }
data CodeReply is Json { code: Text }
data TokenReply is Json { token: Text, lifetime_seconds: Seconds }
type Seconds = Int where it >= 0

pub fn Gateway.request_challenge(self, balance: BalanceId, due: MonotonicTime) -> Challenge {
  claim before send(_, path, _, given) { path == path_to(balance, :challenge) and given == due }
  claim Gateway.post.calls.size <= 1
  claim every Gateway.post failed problem { fails problem }
  claim if succeeds {
    last send returned response
      and response.status == 200
      and last decode<ChallengeReply>(response) returned reply
      and Text(result) == reply.challenge
  }

  response = @post(balance, :challenge, StepRequest {}, due)
  Challenge(decode<ChallengeReply>(response).challenge)
}

// The gateway responds with 202 for as long as the display is still waiting.
pub fn Gateway.await_confirmation(
  self,
  balance: BalanceId,
  challenge: Challenge,
  due: MonotonicTime,
) {
  claim before send(_, path, _, given) { path == path_to(balance, :confirmation) and given == due }

  claim every Gateway.post failed problem { fails problem }
  claim if succeeds { last send returned response and response.status == 200 }

  request = StepRequest { challenge: Text(challenge) }
  while @post(balance, :confirmation, request, due, may_be_pending: true).status == 202 {
    _ = tasks.sleep(pause_between_polls(time_until(due)))
  }
}

fn pause_between_polls(time_left: Duration) -> Duration {
  if time_left <= time_for_last_poll { return time_left }
  min(poll_interval, time_left - time_for_last_poll)
}

// Returns the balance's code.
pub fn Gateway.exchange_code(
  self,
  balance: BalanceId,
  challenge: Challenge,
  ours: Code,
  due: MonotonicTime,
) -> Code {
  claim before send(_, path, _, given) { path == path_to(balance, :code) and given == due }
  claim Gateway.post.calls.size <= 1
  claim every Gateway.post failed problem { fails problem }
  claim if succeeds {
    last send returned response
      and response.status == 200
      and last decode<CodeReply>(response) returned reply
      and Text(result) == reply.code
  }

  request = StepRequest { challenge: Text(challenge), code: Text(ours) }
  Code(decode<CodeReply>(@post(balance, :code, request, due)).code)
}

pub fn Gateway.request_token(
  self,
  balance: BalanceId,
  challenge: Challenge,
  theirs: Code,
  due: MonotonicTime,
) -> Grant {
  claim before send(_, path, _, given) { path == path_to(balance, :token) and given == due }
  claim Gateway.post.calls.size <= 1
  claim every Gateway.post failed problem { fails problem }
  claim if succeeds {
    last send returned response
      and response.status == 200
      and last decode<TokenReply>(response) returned reply
      and any Token.seal(text) returned some(token) {
        text == reply.token and identical(result.token, token)
      }
      and result.lifetime == 1s * reply.lifetime_seconds
  }

  // The reply holds the token in the clear, so only a busy wait is logged, and no problem quotes
  // it.
  claim never uses Log except [web.Http, wait_out]
  claim never uses Stdout except [web.Http]
  claim if fails Problem(problem) { problem is :bad_reply | :interrupted or send failed problem }

  request = StepRequest { challenge: Text(challenge), code: Text(theirs) }
  reply = decode<TokenReply>(@post(balance, :token, request, due))
  token = Token.seal(reply.token) else fail Problem.bad_reply
  Grant { token, lifetime: Duration.from_seconds(reply.lifetime_seconds) }
}

// ## Weighing

pub data Weighing is Json { grams: Grams, stable: Bool }

// A weight stays as the balance wrote it, since its trailing zeros show the balance's precision.
pub type Grams = Text where is_decimal(it)

fn is_decimal(text: Str) -> Bool {
  (whole, fraction) = text.trim_prefix("-").cut('.')
  is_digits(whole) and is_digits(fraction else "0")
}

fn is_digits(text: Str) -> Bool { text != "" and text.bytes.all(byte => byte.is_digit()) }

pub fn Gateway.request_weight(
  self,
  balance: BalanceId,
  token: Token,
  due: MonotonicTime,
) -> Weighing {
  // The token is sent once, and isn't held back by a rate limit or taken elsewhere by a redirect.
  claim before web.Client.send(client, _, request) {
    ends_at(request, due)
      and request.effect is :once
      and client.max_rate is none
      and request.max_redirects == 0
  }

  claim web.Client.send.calls.size <= 1 and web.Http.send.calls.size <= 1

  // The request is for this balance, with this token, and the weight is read from its reply.
  claim before send(api, path, _, _) {
    path == path_to(balance, :weighing)
      and any Token.as_bearer(sent, _) returned auth {
        identical(sent, token) and identical(api.auth, some(auth))
      }
  }

  claim if succeeds {
    last send returned response
      and response.status == 200
      and last decode<Weighing>(response) returned result
  }

  claim every send failed problem { fails problem }

  // The reply may quote the token, even as its weight.
  claim if succeeds { not token.appears_in(result.grams) }
  claim never uses Log except [web.Http]
  claim never uses Stdout except [web.Http]
  claim if fails Problem(problem) { problem is :bad_reply or send failed problem }

  auth = token.as_bearer(@url) catch _ { panic("`at` checked that this URL may have tokens") }
  api = web.Client { ..@api, auth }
  reading = decode<Weighing>(send(api, path_to(balance, :weighing), web.Request {}, due))
  if token.appears_in(reading.grams) { fail Problem.bad_reply }

  reading
}
