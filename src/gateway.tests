// These tests script the gateway's bytes and their timing, on a simulated network.
import client
import fake_net
import sim
import test_peers { Step, response_steps, with_peers }
import ./busy { Busy }
import ./timing { due_in }

with fake_net, Http = client.new_pool(quiet: true)

// Answers each request with the next of `replies`, and returns the requests.
fn talk(replies: [List<Step>], calls: concurrent fn(Gateway)) -> List<Text> {
  gateway = at("http://127.0.0.1:80", busy_retries: 3)
  var requests = List<Text>()
  run = with_peers(
    1h,
    [test_peers.Server { port: 80 }],
    [],
    (_, received) => {
      requests.push(test_peers.read_http_message(edit received) else return [])
      copy replies[requests.size - 1]
    },
    () => calls(gateway),
  )
  expect run.result is not none and requests.size == replies.size
  requests
}

fn ok(body: Str) -> List<Step> { response_steps(10, 200, body) }

fn any_token() -> Token { Token.seal("t0ken") else panic("the token is valid") }

test "each call has the route and the body that README.md gives" {
  replies = [
    ok(`{"challenge":"c1"}`),
    response_steps(10, 202, ""),
    ok(""),
    ok(`{"code":"theirs"}`),
    ok(`{"token":"t0ken","lifetime_seconds":90}`),
    ok(`{"grams":"-0.0100","stable":false}`),
  ]
  requests = talk(replies, gateway => {
    challenge = gateway.request_challenge("B 1", due_in(1s))
    gateway.await_confirmation("B 1", challenge, due_in(1s))
    theirs = gateway.exchange_code("B 1", challenge, Code("ours"), due_in(1s))
    grant = gateway.request_token("B 1", challenge, theirs, due_in(1s))
    expect grant.lifetime == 90s
    expect gateway.request_weight("B 1", grant.token, due_in(1s))
      == Weighing { grams: "-0.0100", stable: false }
  })

  expect requests.map(text => "{text.cut_text(" HTTP/").0} {text.cut_text("\r\n\r\n").1 else "?"}")
    == [
      `POST /balances/B%201/challenge {}`,
      `POST /balances/B%201/confirmation {"challenge":"c1"}`,
      `POST /balances/B%201/confirmation {"challenge":"c1"}`,
      `POST /balances/B%201/code {"challenge":"c1","code":"ours"}`,
      `POST /balances/B%201/token {"challenge":"c1","code":"theirs"}`,
      `GET /balances/B%201/weighing `,
    ]
  expect requests[5].contains("authorization: Bearer t0ken\r\n")
}

test "a name can't change the rest of the path" {
  (name, encoded) = each(
    ("50%", "50%25"),
    ("a;b", "a%3Bb"),
    ("B.1", "B.1"),
    ("a?b#c", "a%3Fb%23c"),
    ("a%2fb", "a%252fb"),
    ("é +&", "%C3%A9%20%2B%26"),
  )
  requests =
    talk([ok(`{"challenge":"c1"}`)], gateway => _ = gateway.request_challenge(name, due_in(1s)))
  expect requests[0].starts_with("POST /balances/{encoded}/challenge HTTP/")
}

test "a name that a server might read as .. is never sent" {
  expect BalanceId.of(each("%2e%2e", "%252e", "..;", "..;x", "..?", "a;..")) is none
}

// The parts of a name that could mean something in a path, once or twice decoded.
table Piece         | text: Str {
  letter            | "a"
  dot               | "."
  dots              | ".."
  semicolon         | ";"
  query             | "?"
  fragment          | "#"
  space             | " "
  tildes            | "~~"
  percent           | "%"
  hex_of_percent    | "25"
  hex_of_dot        | "2e"
  escaped_dot       | "%2E"
  escaped_slash     | "%2f"
  escaped_backslash | "%5c"
  escaped_nul       | "%00"
  overlong_dot      | "%c0%ae"
}

type Pieces = List<Piece> where it.size <= 5

test "a name is a balance's just when the HTTP client would send it" (pieces: Pieces) {
  name = pieces.map(piece => piece.text).join("")
  if BalanceId.of(name) is some(balance) {
    _ = talk(
      [ok(`{"challenge":"c1"}`)],
      gateway => _ = gateway.request_challenge(balance, due_in(1s)),
    )
  } else {
    _ = talk(
      [],
      gateway => expect gateway.api.send("/balances/{name}/challenge", web.Request {})
        is :invalid(_),
    )
  }
}

fn expect_problem(reply: List<Step>, expected: Problem) {
  _ = talk([reply], gateway => {
    expect gateway.request_weight("B-1", any_token(), due_in(1s)) fails expected
  })
}

test "a status says what went wrong" {
  (status, problem) = each(
    (202, Problem.bad_status(202)),
    (204, Problem.bad_status(204)),
    (299, Problem.bad_status(299)),
    (302, Problem.bad_status(302)),
    (401, Problem.refused),
    (403, Problem.refused),
    (404, Problem.unknown_balance),
    (408, Problem.too_slow),
    (410, Problem.too_slow),
    (500, Problem.bad_status(500)),
    (504, Problem.too_slow),
  )
  expect_problem(response_steps(10, status, ""), problem)
}

test "an error's status counts even if its body is cut off, malformed or too large" {
  (status, problem) = each(
    (202, Problem.bad_status(202)),
    (206, Problem.bad_status(206)),
    (401, Problem.refused),
    (410, Problem.too_slow),
    (504, Problem.too_slow),
  )
  (framing, body) = each(
    ("content-length: 99", "<html>"),
    ("content-length: 99999999", "<html>"),
    ("transfer-encoding: chunked", "<html>"),
    ("content-length: 65537", "<html>".pad_end(65_537)),
  )
  head = "HTTP/1.1 {status} Error\r\n{framing}\r\n\r\n"
  reply: List<Step> = [test_peers.send(10, head + body), Step { action: :close }]

  expect_problem(reply, problem)
  _ = talk([reply], gateway => expect gateway.request_challenge("B-1", due_in(1s)) fails problem)
}

fn error_with(status: u16, headers: [u8]) -> List<Step> {
  reply = concat(["HTTP/1.1 {status} Error\r\n", headers, "\r\ncontent-length: 0\r\n\r\n"])
  [Step { after_ms: 10, action: :send(reply) }]
}

test "a 429 or a 503 is busy if it asks for 0 to 60 seconds" {
  status: u16 = each(429, 503)
  (header, wait) = each(
    ("Retry-After: 0", 0s),
    ("retry-after:2", 2s),
    ("RETRY-AFTER: \t60 ", 60s),
    ("Retry-After: 00000000000000000000007", 7s),
  )
  expect_problem(error_with(status, header), :busy(Busy { status, wait }))
}

test "no other Retry-After makes a reply busy" {
  value = each("", "61", "-0", "+1", "1.0", "1s", "1 1", "1, 1", "0x1", "١", "18446744073709551617")
  expect_problem(error_with(503, "Retry-After: {value}"), :bad_status(503))
}

test "a reply with a date, two Retry-Afters or another status isn't busy" {
  expect_problem(error_with(503, "Retry-After: Thu, 07 Jan 2027 10:00:01 GMT"), :bad_status(503))
  expect_problem(error_with(429, "X-Retry-After: 1"), :bad_status(429))
  for second in [[u8('1')], [u8('2')], [u8(' ')], [u8(0xff)]] {
    headers = concat(["Retry-After: 1\r\nretry-after: ", second])
    expect_problem(error_with(429, headers), :bad_status(429))
  }

  expect_problem(error_with(500, "Retry-After: 1"), :bad_status(500))
  expect_problem(error_with(504, "Retry-After: 1"), :too_slow)
}

test "a busy reply counts even if its body is cut off or malformed" {
  framing = each("content-length: 99", "transfer-encoding: chunked", "content-length: 99999999")
  reply = "HTTP/1.1 503 Busy\r\nretry-after: 1\r\n{framing}\r\n\r\n<html>\r\n"
  expect_problem([test_peers.send(10, reply), Step { action: :close }], :busy(Busy {
    status: 503,
    wait: 1s,
  }))
}

test "a reply that is late, or that stalls halfway, is too slow" {
  expect_problem(response_steps(1001, 200, `{"grams":"1","stable":true}`), :too_slow)
  expect_problem([test_peers.send(10, "HTTP/1.1 200 OK\r\n")], :too_slow)
  expect_problem([test_peers.send(10, "HTTP/1.1 200 OK\r\ncontent-length: 9\r\n\r\n")], :too_slow)
}

test "a connection that breaks is lost" {
  expect_problem([Step { action: each(test_peers.Action.close, :reset) }], :connection_lost)
}

test "a reply that isn't HTTP, or is cut off, is never quoted" {
  (reply, problem) = each(
    ("t0ken\r\n\r\n", Problem.connection_lost),
    ("HTTP/1.1 200 OK\r\nt0ken\r\n\r\n", Problem.bad_reply),
    ("HTTP/1.1 200 OK\r\ntransfer-encoding: chunked\r\n\r\nt0ken\r\n", Problem.connection_lost),
    ("HTTP/1.1 200 t0ken\r\ncontent-length: 99999999\r\n\r\nt0ken", Problem.connection_lost),
  )
  expect_problem([test_peers.send(10, reply), Step { action: :close }], problem)
}

test "a redirect isn't followed with the token" {
  reply = "HTTP/1.1 307 Moved\r\nlocation: /balances/B-2/weighing\r\ncontent-length: 0\r\n\r\n"
  expect_problem([test_peers.send(10, reply)], :bad_status(307))
}

// Sends a weight after 10 ms, and leaves the connection open.
fn weight(grams: Int) -> Step {
  kept_open(200, json.object().put("grams", "{grams}").put("stable", true).finish())
}

fn kept_open(status: Int, body: Str) -> Step {
  test_peers.send(10, "HTTP/1.1 {status} OK\r\ncontent-length: {body.size}\r\n\r\n{body}")
}

// A body that suits every route, and has this number as its challenge, code, lifetime and weight.
fn numbered(number: Int) -> Text {
  var body = json.object().put("token", "t0ken").put("lifetime_seconds", number).put("stable", true)
  for field in ["challenge", "code", "grams"] { body = body.put(field, "{number}") }
  body.finish()
}

// Returns the number in the reply. A confirmation's has none.
fn Gateway.ask_number(self, route: Route) -> Int? {
  // A real timer fires after its time, but a simulated one only does if that's between two ticks.
  (challenge, code, due) = (Challenge("c1"), Code("1234"), due_in(1s + 500us))
  match route {
    :challenge => Text(@request_challenge("B-1", due)).to_int()
    :confirmation => {
      @await_confirmation("B-1", challenge, due)
      none
    }
    :code => Text(@exchange_code("B-1", challenge, code, due)).to_int()
    :token => @request_token("B-1", challenge, code, due).lifetime.seconds()
    :weighing => @request_weight("B-1", any_token(), due).grams.to_int()
  }
}

test "a reply that's sent twice isn't taken for the next balance's weight" {
  _ = talk([[weight(1), Step { ..weight(1), after_ms: 5 }], [weight(2)]], gateway => {
    expect gateway.request_weight("B-1", any_token(), due_in(1s)).grams == "1"
    expect gateway.request_weight("B-2", any_token(), due_in(1s)).grams == "2"
  })
}

test "a weighing isn't lost when the gateway closes an idle connection just then" {
  _ = talk([[weight(1), Step { after_ms: 2005, action: :close }], [weight(2)]], gateway => {
    _ = gateway.request_weight("B-1", any_token(), due_in(1s))
    _ = tasks.sleep(2s)
    expect gateway.request_weight("B-1", any_token(), due_in(1s)).grams == "2"
  })
}

// What a gateway might do with a connection once it has replied on it.
table Afterthought | action: test_peers.Action {
  close            | :close
  reset            | :reset
  another_reply    | kept_open(200, numbered(999)).action
  idle_notice      | :send(copy "HTTP/1.1 408 Timeout\r\ncontent-length: 0\r\n\r\n".bytes)
  stray_bytes      | :send(copy "}".bytes)
}

// In milliseconds. A delay lets the reply arrive first, and often crosses with the next request.
type Delay = Int where 2 <= it <= 20
type Pause = Int where 0 <= it <= 20
type Turns = List<(Route, Bool, Afterthought, Delay, Pause)> where it.size <= 6

test "each request is sent once and gets its own reply, whatever follows the replies before it" (
  turns: Turns,
) {
  // A reset doesn't wait for a slow write, so it would cut off the reply that it's meant to follow.
  fake_net.Network.set_faults(fake_net.Faults { slow_writes_per_1000: 0 })

  var replies = List<List<Step>>()
  for at, (_, is_refused, afterthought, after_ms, _) in turns {
    reply = kept_open(if is_refused { 403 } else { 200 }, numbered(at))
    replies.push([reply, Step { after_ms, action: afterthought.action }])
  }

  _ = talk(
    replies,
    gateway => for at, (route, is_refused, _, _, pause_ms) in turns {
      if is_refused {
        expect gateway.ask_number(route) fails :refused
      } else {
        expect gateway.ask_number(route) == if route is :confirmation { none } else { some(at) }
      }

      _ = tasks.sleep(1ms * pause_ms)
    },
  )
}

type Framing = length | chunks | until_closed

// `sent` bytes of the body come at once. If it `stalls`, the rest of it never does.
fn sized_reply(status: Int, framing: Framing, sent: Int, stalls: Bool) -> List<Step> {
  body = numbered(7).pad_end(sent)
  (header, framed) = match framing {
    :length => ("content-length: {if stalls { 20 << 20 } else { sent }}", body)
    :chunks => (
      "transfer-encoding: chunked",
      "{sent.hex(1)}\r\n{body}\r\n{if stalls { "" } else { "0\r\n\r\n" }}",
    )
    :until_closed => ("connection: close", body)
  }

  reply = test_peers.send(10, "HTTP/1.1 {status} OK\r\nretry-after: 0\r\n{header}\r\n\r\n{framed}")
  if stalls { [reply] } else { [reply, Step { action: :close }] }
}

// What each status comes to, if its body is too large.
table Verdict | status: Int | problem: Problem {
  good        | 200         | :bad_reply
  moved       | 302         | :bad_status(302)
  refused     | 401         | :refused
  broken      | 500         | :bad_status(500)
  busy        | 503         | :busy(Busy { status: 503, wait: 0s })
}

fn check_body(route: Route, verdict: Verdict, framing: Framing, sent: Int, stalls: Bool) {
  is_too_large = sent > 65_536
  is_late = stalls and not is_too_large
  tries = if verdict is :busy and route is not :weighing and not is_late { 4 } else { 1 }
  _ = talk(List.filled(tries, sized_reply(verdict.status, framing, sent, stalls)), gateway => {
    start = Clock.monotonic()
    if is_late {
      expect gateway.ask_number(route) fails :too_slow
    } else if verdict is :good and not is_too_large {
      expect gateway.ask_number(route) == if route is :confirmation { none } else { some(7) }
    } else {
      expect gateway.ask_number(route) fails verdict.problem
    }

    expect (Clock.monotonic() - start >= 1s) == is_late
  })
}

type BodySize = Int where 200 <= it <= 200_000

test "a body is waited for up to 64 KiB and no further, at any route and with any status" (
  route: Route,
  verdict: Verdict,
  framing: Framing,
  sent: BodySize,
  stalls: Bool,
) {
  set_time_limit(120s)
  check_body(route, verdict, framing, sent, stalls)
}

test "a body of 64 KiB is within the limit, and one more byte isn't" {
  check_body(
    :weighing,
    each(Verdict.all),
    each(Framing.all),
    each(65_536, 65_537),
    each(false, true),
  )
}

test "a weight has to be a decimal number" {
  grams = each("", "-", "1.", ".5", "1.2.3", "--1", "1e3", "t0ken")
  expect_problem(ok(json.object().put("grams", grams).put("stable", true).finish()), :bad_reply)
}

// With so few characters, a token often appears in a weight, and often nearly does.
type Bit = Int where 0 <= it <= 1
type Digits = List<Bit> where 1 <= it.size <= 3

fn number(is_negative: Bool, whole: Digits, fraction: Digits?) -> Text {
  var text: Text = if is_negative { "-" } else { "" }
  for digit in whole { text.add_int(digit) }
  if fraction is some(digits) { text.add("." + digits.map(digit => "{digit}").join("")) }
  text
}

test "a weight is refused just when it contains its token" (
  secret: (Bool, Digits, Digits?),
  shown: (Bool, Digits, Digits?),
) {
  (text, grams) = (number(secret.0, secret.1, secret.2), number(shown.0, shown.1, shown.2))
  _ = talk([ok(json.object().put("grams", grams).put("stable", true).finish())], gateway => {
    token = Token.seal(text) else panic("a number is a valid token")
    if grams.contains(text) {
      expect gateway.request_weight("B-1", token, due_in(1s)) fails :bad_reply
    } else {
      expect gateway.request_weight("B-1", token, due_in(1s)).grams == grams
    }
  })
}

test "a grant needs a token that a header can carry, and a lifetime" {
  body = each(
    `{"token":"","lifetime_seconds":90}`,
    `{"token":"a\r\nb","lifetime_seconds":90}`,
    `{"token":"t0ken","lifetime_seconds":-1}`,
    `{"token":"t0ken"}`,
  )
  _ = talk([ok(body)], gateway => {
    expect gateway.request_token(
      "B-1",
      Challenge("c1"),
      Code("theirs"),
      due_in(1s),
    ) fails :bad_reply
  })
}

test "all the polls for a confirmation share one time limit" {
  _ = talk(List.filled(3, response_steps(10, 202, "")), gateway => {
    start = Clock.monotonic()
    expect gateway.await_confirmation("B-1", Challenge("c1"), due_in(1200ms)) fails :too_slow
    expect Clock.monotonic() - start == 1200ms
  })
}

test "an interruption is neither the error that had begun to arrive, nor a lost connection" {
  start = each("", "HTTP/1.1 200 OK\r\n", "HTTP/1.1 410 Gone\r\ncontent-length: 9\r\n\r\n")
  _ = talk([[test_peers.send(10, start)]], gateway => {
    tasks.cancel_when(
      () => expect gateway.request_challenge("B-1", due_in(5s)) fails :interrupted,
      () => _ = tasks.sleep(1s),
    )
  })
}

test "tokens don't cross a network unencrypted" {
  expect at("http://gateway.example", busy_retries: 3) fails Unencrypted {}
  _ = at("https://gateway.example", busy_retries: 3)
}

// A provider that ignores a request's time limit.
data TardyHttp { delay: Duration, status: u16, asked_at: List<MonotonicTime> = [] }

TardyHttp is web.Http {
  forward send_listed, send_public, count_try, new_call, read, write, finish, close
  forward socket_headers, accept_socket, run_socket, receive, send_message, unsent_bytes
  forward wait_until_sent, close_socket, wait_to_retry

  fn send(edit self, _url: Url, _via: web.Route, _request: web.Request) -> web.Http.send {
    @asked_at.push(Clock.monotonic())
    _ = tasks.sleep(@delay)
    :ok(web.reply(@status, `{"challenge":"c1"}`))
  }
}

test "a reply that comes after the deadline is late, even if the HTTP client lets it through" {
  sim.set_max_delay(0ms)  // The first reply comes exactly at the deadline.
  gateway = at("http://127.0.0.1:80", busy_retries: 3)
  with Http = TardyHttp { delay: 1s, status: 200 } {
    expect gateway.request_challenge("B-1", due_in(1s)) == Challenge("c1")
  }

  with Http = TardyHttp { delay: 1001ms, status: each(200, 403, 500) } {
    expect gateway.request_challenge("B-1", due_in(1s)) fails :too_slow
  }
}

// In milliseconds.
type Deadline = Int where 1 <= it <= 3000
type Lag = Int where 0 <= it <= 600

test "polls are 500ms apart but for the last, and go on until 200ms before the deadline" (
  deadline: Deadline,
  lag: Lag,
) {
  sim.set_max_delay(0ms)
  gateway = at("http://127.0.0.1:80", busy_retries: 3)
  var http = TardyHttp { delay: 1ms * lag, status: 202 }
  due = due_in(1ms * deadline)
  with Http = edit http {
    expect gateway.await_confirmation("B-1", Challenge("c1"), due) fails :too_slow
  }

  last_call = due - 200ms
  for at, poll in http.asked_at {
    answered = poll + http.delay
    if http.asked_at.get(at + 1) is some(next) {
      expect answered < last_call and next == min(answered + 500ms, last_call)
    } else {
      expect answered >= last_call and Clock.monotonic() == max(answered, due)
    }
  }

  expect not http.asked_at.is_empty()
}
