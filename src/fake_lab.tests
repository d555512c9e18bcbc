// A fake gateway and its balances. It checks the client's side of the rules at every request.
import fake_net
import test_peers { with_peers }
import server/scenarios { FakeResponse, PeerRequest, Peers }
import ./balances { BalanceId }
import ./gateway { Gateway }
import ./pairing { Deadlines, Policy }

// Tests pair by this policy, which is the same as the command's defaults.
pub const policy = Policy {
  deadlines: Deadlines { challenge: 5s, confirmation: 60s, code: 10s, token: 5s },
  max_attempts: 3,
  safety_margin: 10s,
}

// How the gateway treats one request. With `:late`, it does the work at once and delays its reply.
// With `:garbled`, its reply lacks the last byte of the JSON. With `:served_as`, it does the work
// and sends a good body under that status. With `:shows`, a weighing has these grams. With
// `:unstable`, it has them and is still moving, and its reply has that delay. With `:busy`, it does
// nothing, and sends that status and that many seconds as its Retry-After.
pub type Quirk =
  | prompt
  | late(Duration)
  | status(Int)
  | busy(Int, Int)
  | served_as(Int)
  | shows(Text)
  | unstable(Text, Duration)
  | hang_up
  | garbled

pub const wobble: Quirk = :unstable("9.99", 0s)

data Handshake { challenge: Text, next: Text }
pub data Arrival { name: Text, body: Text, time: MonotonicTime }
pub data Issued { balance: Text, expires: MonotonicTime }

// `quirks` and `arrivals` name a request by its balance and its route, as in "B-1 code".
pub shared data FakeLab {
  margin: Duration = policy.safety_margin,  // the client's
  lifetime_seconds: Int = 900,
  lifetimes: Map<Text, Int> = Map(),  // in seconds, for balances whose tokens differ from that
  grams: Map<Text, Text> = Map(),  // what each balance shows, if that isn't 1.50
  next_token: Text? = none,  // if it isn't to be a made-up one
  confirm_after: Map<Text, Duration> = Map(),  // from a balance's challenge, if that isn't at once
  quirks: Map<Text, List<Quirk>> = Map(),
  arrivals: List<Arrival> = [],
  max_replies: Int? = none,      // it says nothing once it has heard more requests than this
  has_stragglers: Bool = false,  // a request may be held up until a later pairing has begun
  handshakes: Map<Text, Handshake> = Map(),
  codes: List<Text> = [],  // the client's
  tokens: Map<Text, Issued> = Map(),
}

pub FakeLab is Peers {
  fn respond(edit self, request: PeerRequest) -> FakeResponse {
    [_, "balances", balance, route] = request.route else panic("there's no such route")
    name = "{balance} {route}"
    @arrivals.push(Arrival { name, body: request.body, time: Clock.monotonic() })
    if route == "weighing" { @check_token(balance, request) }
    if @max_replies is some(most) and @arrivals.size > most {
      return FakeResponse { delay_ms: 1h.ms() }
    }

    edit quirks = @quirks.get_or_insert(name, [])
    quirk: Quirk = if quirks.is_empty() { :prompt } else { quirks.remove(0) }
    match quirk {
      :prompt => @serve(balance, route, request)
      :late(delay) => FakeResponse { ..@serve(balance, route, request), delay_ms: delay.ms() }
      // A careless gateway quotes the token in its errors.
      :status(status) => FakeResponse { status, body: request.header("authorization") else "" }
      :busy(status, seconds) => FakeResponse { status, headers: [("retry-after", "{seconds}")] }
      :served_as(status) => FakeResponse { ..@serve(balance, route, request), status }
      :shows(grams) => weighing_of(grams)
      :unstable(grams, delay) => FakeResponse {
        ..weighing_of(grams, stable: false),
        delay_ms: delay.ms(),
      }
      :hang_up => FakeResponse { status: 0 }
      :garbled => FakeResponse { body: @serve(balance, route, request).body.trim_suffix("}") }
    }
  }
}

// The name of each request so far, in order.
pub fn FakeLab.heard(self) -> List<Text> { @arrivals.map(arrival => arrival.name) }

pub fn FakeLab.count_of(self, name: Str) -> Int { @arrivals.count(arrival => arrival.name == name) }

pub fn FakeLab.times_of(self, name: Str) -> List<MonotonicTime> {
  @arrivals.filter(arrival => arrival.name == name).map(arrival => arrival.time)
}

// The time between the first two requests with this name, which have to have the same body.
pub fn FakeLab.time_to_repeat(self, name: Str) -> Duration {
  [first, second, ..] =
    @arrivals.filter(arrival => arrival.name == name) else panic("the request wasn't repeated")
  expect first.body == second.body
  second.time - first.time
}

fn FakeLab.check_token(self, balance: Str, request: PeerRequest) {
  token = (request.header("authorization") else "").trim_prefix("Bearer ")
  issued = @tokens.get(token) else panic("the gateway never issued this token")
  expect issued.balance == balance
  expect Clock.monotonic() <= issued.expires - @margin
}

fn FakeLab.serve(edit self, balance: Str, route: Str, request: PeerRequest) -> FakeResponse {
  serial = @arrivals.size
  if route == "weighing" { return weighing_of(@grams.get(balance) else "1.50") }

  if route == "challenge" {
    @handshakes[@handshake_key(balance, "c{serial}")] = Handshake {
      challenge: "c{serial}",
      next: "confirmation",
    }

    return FakeResponse { body: "\{\"challenge\":\"c{serial}\"}" }
  }

  is_pending = @confirm_after.get(balance) is some(delay)
    and @times_of("{balance} challenge").last() is some(start)
    and Clock.monotonic() < start + delay
  key = @handshake_key(balance, request.text_at("challenge"))
  edit handshake = @handshakes.get(key) else panic("pairing didn't begin at the first step")
  expect handshake == Handshake { challenge: request.text_at("challenge"), next: route }
  match route {
    "confirmation" => {
      if is_pending { return FakeResponse { status: 202 } }
      handshake.next = "code"
      FakeResponse {}
    }
    "code" => {
      @codes.push(request.text_at("code"))
      handshake.next = "token"
      FakeResponse { body: "\{\"code\":\"code-{handshake.challenge}\"}" }
    }
    else => {
      expect request.text_at("code") == "code-{handshake.challenge}"
      handshake.next = ""
      seconds = @lifetimes.get(balance) else @lifetime_seconds
      expires = Clock.monotonic() + 1s * seconds
      token = @next_token.take() else "s3cret-{serial}"
      @tokens[token] = Issued { balance, expires }
      FakeResponse { body: "\{\"token\":\"{token}\",\"lifetime_seconds\":{seconds}}" }
    }
  }
}

// A new challenge ends the balance's last handshake, unless a request of that one may still arrive.
fn FakeLab.handshake_key(self, balance: Str, challenge: Str) -> Text {
  if @has_stragglers { "{balance} {challenge}" } else { copy balance }
}

fn weighing_of(grams: Str, stable: Bool = true) -> FakeResponse {
  FakeResponse { body: "\{\"grams\":\"{grams}\",\"stable\":{stable}}" }
}

// The requests of a pairing that gets as far as this many steps.
pub fn steps_of(balance: Str, count: Int = 4) -> List<Text> {
  routes: [Str] = ["challenge", "confirmation", "code", "token"]
  routes[..count].map(route => "{balance} {route}")
}

// Runs `story` against Peers, on simulated sockets. It's run once with a gateway that closes each
// connection after its reply, and once with one that leaves it open, which must make no difference.
// Every request has a connection of its own, and `dials` scripts those attempts to connect, in
// order.
pub fn with_gateway<R: Owned>(
  story: concurrent fn(Gateway) -> R,
  dials: List<fake_net.ConnectOutcome> = [],
  busy_retries: Int = 3,
) -> R {
  keeps_alive = each(false, true)
  run = with_peers(
    24h,
    [test_peers.Server { port: 80, dials }],
    [],
    (_, received) => {
      message = test_peers.read_http_message(edit received) else return []
      response = Peers.respond(parse_request(message))
      if response.status == 0 { return [test_peers.Step { action: :close }] }
      reply_steps(response, keeps_alive)
    },
    () => story(gateway.at("http://127.0.0.1:80", busy_retries)),
  )
  take run.result else panic("the story didn't end")
}

fn reply_steps(response: FakeResponse, keeps_alive: Bool) -> List<test_peers.Step> {
  if not keeps_alive and response.headers.is_empty() {
    return test_peers.response_steps(response.delay_ms, response.status, response.body)
  }

  var head = "HTTP/1.1 {response.status} Status\r\ncontent-length: {response.body.size}\r\n"
  for (name, value) in response.headers { head.add("{name}: {value}\r\n") }
  if not keeps_alive { head.add("connection: close\r\n") }
  [test_peers.send(response.delay_ms, "{head}\r\n{response.body}")]
}

fn parse_request(message: Str) -> PeerRequest {
  (head, body) = message.cut_text("\r\n\r\n")
  (first_line, headers) = head.cut_text("\r\n")
  [method, path, _] = first_line.words().list() else panic("that isn't a request line")
  PeerRequest {
    peer: "gateway",
    route: "{method}{path}".split('/').map(part => copy part),
    query: Map(),
    header_text: headers else "",
    body: body else "",
    at: Clock.now(),
  }
}

// Every weighing request followed its balance's completed pairing.
pub fn expect_paired_before_weighed() {
  expect before Peers.respond(request) {
    if request.route is [_, _, balance, "weighing"] {
      any Peers.respond(earlier) returned response {
        earlier.route == ["POST", "balances", balance, "token"] and response.status == 200
      }
    }
  }
}

// ## What generated tests draw from

pub table Name | id: BalanceId {
  first        | "B-1"
  second       | "B-2"
  third        | "B-3"
}

pub type Route = challenge | confirmation | code | token | weighing
pub type Few = Int where 1 <= it <= 3

pub table Trouble | quirk: Quirk {
  prompt          | :prompt
  slow            | :late(4s)
  silent          | :late(1h)
  expired         | :status(410)
  refused         | :status(401)
  broken          | :status(500)
  not_done        | :served_as(201)
  hang_up         | :hang_up
  busy            | :busy(429, 0)
  swamped         | :busy(503, 60)
}
