import client
import fake_net
import tasks
import server/scenarios { Peers }
import ./busy { Busy }
import ./fake_lab { FakeLab, Quirk, policy, steps_of, with_gateway, wobble }
import ./gateway { Problem, Weighing }
import ./lab { Access }
import ./pairing { NotPaired, Step }
import ./weighing { NotWeighed }

with fake_net, Http = client.new_pool(quiet: true), Peers = FakeLab {}

const reading = Weighing { grams: "1.50", stable: true }
const paired: Outcome = :weighed(:paired, reading)
const reused: Outcome = :weighed(:reused, reading)

// Runs a round after each pause, and returns the outcomes of the last one.
fn last_round(list: [BalanceId], pauses: [Duration], capacity: Int = 9) -> List<Outcome> {
  outcomes = with_gateway(gateway => {
    lab = Lab { gateway, policy, weighing_deadline: 10s }
    var cache = TokenCache.new(capacity), visits = List<Visit>()
    for pause in pauses {
      _ = tasks.sleep(pause)
      visits = run(lab, edit cache, list)
    }

    visits.map(visit => visit.outcome)
  })

  expect_paired_before_weighed()
  outcomes
}

// Every weighing request followed its balance's completed pairing.
fn expect_paired_before_weighed() {
  expect before Peers.respond(request) {
    if request.route is [_, _, balance, "weighing"] {
      any Peers.respond(earlier) returned response {
        earlier.route == ["POST", "balances", balance, "token"] and response.status == 200
      }
    }
  }
}

test "a live token is reused" {
  expect last_round(["B-1"], [0s, 889s]) == [reused]
  expect Peers.heard() == steps_of("B-1") + ["B-1 weighing", "B-1 weighing"]
}

test "a balance is paired again once its token is within the margin" {
  expect last_round(["B-1"], [0s, 890s]) == [paired]
}

test "a balance that's listed twice is paired once" {
  expect last_round(["B-1", "B-2", "B-1"], [0s]) == [paired, paired, reused]
}

test "a balance that doesn't pair isn't weighed, and doesn't stop the others" {
  Peers.quirks["B-1 code"] = [:status(403)]
  expect last_round(["B-1", "B-2"], [0s])
    == [:not_paired(NotPaired { step: :code, problem: :refused }), paired]
  expect not Peers.heard().has("B-1 weighing")
}

test "a lab that's larger than the cache still reuses every cached token" {
  expect last_round(["B-1", "B-2", "B-3"], [0s, 0s], capacity: 2) == [paired, reused, reused]
}

test "a cached token that's refused, or runs out while waiting, is replaced in the same round" {
  Peers.quirks["B-1 weighing"] = [:prompt, each(Quirk.status(401), :late(5s))]
  expect last_round(["B-1"], [0s, 888s]) == [paired]
  expect Peers.tokens.size == 2
}

test "a new token that's refused fails the balance, and isn't kept" {
  Peers.quirks["B-1 weighing"] = [:status(401)]
  expect last_round(["B-1", "B-1"], [0s]) == [:not_weighed(:paired, :failed(:refused)), paired]
}

test "a new token that's refused doesn't push out a live one" {
  Peers.quirks["B-2 weighing"] = [:status(401)]
  expect last_round(["B-1", "B-2"], [0s, 0s], capacity: 1) == [reused, paired]
}

test "a token is kept when a weighing fails for another reason" {
  Peers.quirks["B-1 weighing"] = [:status(503), :hang_up]
  expect last_round(["B-1", "B-1", "B-1"], [0s]) == [
    :not_weighed(:paired, :failed(:bad_status(503))),
    :not_weighed(:reused, :failed(:connection_lost)),
    reused,
  ]
}

test "a cached token that runs out during a busy wait is replaced once the wait is over" {
  Peers.quirks["B-1 weighing"] = [:prompt, :busy(503, 30)]
  expect last_round(["B-1"], [0s, 888s]) == [paired]
  expect Peers.heard()[5..] == ["B-1 weighing"] + steps_of("B-1") + ["B-1 weighing"]
  expect Peers.arrivals[6].time - Peers.arrivals[5].time >= 30s
}

test "a token whose lifetime is within the margin is never sent" {
  Peers.lifetime_seconds = each(0, 10)
  expect last_round(["B-1"], [0s]) == [:not_weighed(:paired, :token_ran_out)]
  expect Peers.heard() == steps_of("B-1")
}

table Name | id: BalanceId {
  first    | "B-1"
  second   | "B-2"
  third    | "B-3"
}

type Route = challenge | confirmation | code | token | weighing
type Seconds = Int where 0 <= it <= 70
type Few = Int where 1 <= it <= 3

table Trouble | quirk: Quirk {
  prompt      | :prompt
  slow        | :late(4s)
  silent      | :late(1h)
  expired     | :status(410)
  refused     | :status(401)
  broken      | :status(500)
  not_done    | :served_as(201)
  hang_up     | :hang_up
  busy        | :busy(429, 0)
  swamped     | :busy(503, 60)
}

// The fake checks the order of the steps, and the owner and age of each token that it's sent.
test "the rules hold whatever the gateway does" (
  names: List<Name>,
  troubles: List<(Name, Route, Trouble)>,
  pauses: [Seconds; 3],
  lifetime: Seconds,
  capacity: Few,
) {
  set_time_limit(120s)
  Peers.lifetime_seconds = lifetime
  for (name, route, trouble) in troubles {
    Peers.quirks.get_or_insert("{name.id} {route}", []).push(trouble.quirk)
  }

  for name in Name.all { Peers.grams[name.id] = "{Int(name)}.00" }

  outcomes = last_round(names.map(name => name.id), pauses.map(seconds => 1s * seconds), capacity)
  for at, name in names {
    // No balance is reported with another's weight.
    if outcomes[at] is :weighed(_, weight) { expect weight.grams == "{Int(name)}.00" }
  }
}

// What becomes of a balance's token. One that runs out does so while the next display is waiting.
type Fate = lasts | runs_out | refused
type Fates = List<Fate> where it.size <= 6

test "a live token is only dropped when the cache is full of live ones" (
  fates: Fates,
  capacity: Few,
) {
  set_time_limit(120s)
  list = List.filled_by(fates.size, at => BalanceId("B-{at}"))
  var live = List<BalanceId>()  // the oldest is first
  for at, balance in list {
    Peers.quirks["{balance} confirmation"] = [:late(5s)]
    match fates[at] {
      :lasts => {}
      :runs_out => Peers.lifetimes[balance] = 12
      :refused => Peers.quirks["{balance} weighing"] = [:status(401)]
    }

    if fates[at] is not :refused and live.size == capacity { _ = live.remove(0) }
    if fates[at] is :lasts { live.push(balance) }
  }

  expect last_round(list, [0s, 5s], capacity)
    == list.map(balance => if live.has(balance) { reused } else { paired })
}

// ## Samples

// Weighs this many samples on B-1. Each has time for three asks.
fn samples(count: Int) -> List<Outcome> {
  with_gateway(gateway => {
    lab = Lab { gateway, policy, weighing_deadline: 10s }
    var cache = TokenCache.new(9)
    List.filled_by(count, _ => weigh_sample(lab, edit cache, "B-1", 1300ms))
  })
}

test "a sample that doesn't settle keeps its token" {
  Peers.quirks["B-1 weighing"] = List.filled(8, wobble)
  expect samples(3)
    == [:not_weighed(:paired, :unsettled), :not_weighed(:reused, :unsettled), reused]
}

test "a cached token that's spent while settling is replaced, and settling starts afresh" {
  Peers.lifetime_seconds = 15
  spent = each(Quirk.status(401), :late(9s))
  Peers.quirks["B-1 weighing"] = [:prompt, wobble, wobble, spent, wobble, wobble]
  expect samples(2) == [paired, paired]
  expect Peers.tokens.size == 2
}

test "a new token that's spent while settling fails its sample, and isn't kept" {
  Peers.lifetime_seconds = 15
  (spent, reason) = each(
    (Quirk.status(401), NotWeighed.failed(:refused)),
    (Quirk.late(9s), NotWeighed.token_ran_out),
  )
  Peers.quirks["B-1 weighing"] = [wobble, spent]
  expect samples(2) == [:not_weighed(:paired, reason), paired]
}

// ## A plain model of SPEC.md and NOTES.md

table problem_from(trouble: Trouble) -> Problem? {
  :prompt or :slow    => none
  :silent or :expired => :too_slow
  :refused            => :refused
  :broken             => :bad_status(500)
  :not_done           => :bad_status(201)
  :hang_up            => :connection_lost
  :busy               => :busy(Busy { status: 429, wait: 0s })
  :swamped            => :busy(Busy { status: 503, wait: 60s })
}

data Model {
  troubles: List<(Name, Route, Trouble)>,
  capacity: Int,
  busy_retries: Int,
  has_samples: Bool = false,
  waits: List<(Int, Duration)> = [],         // which of `sent` was followed by a wait, and how long
  is_moving: Map<Text, List<Bool>> = Map(),  // for each of a balance's coming weighings
  cached: List<Name> = [],                   // the one that was used longest ago is first
  sent: List<Text> = [],
  max_replies: Int? = none,  // the request after these is interrupted
}

fn Model.is_interrupted(self) -> Bool { @max_replies is some(most) and @sent.size > most }

fn Model.ask(edit self, name: Name, route: Route) -> Problem? {
  if not @is_interrupted() { @sent.push("{name.id} {route}") }
  if @is_interrupted() { return :interrupted }
  at = try @troubles.find_where(next => next.0 == name and next.1 == route)
  problem_from(@troubles.remove(at).2)
}

// A minute's wait outlasts the deadline of every step.
fn Model.take_step(edit self, name: Name, route: Route, retries: Int = 0) -> Problem? {
  problem = try @ask(name, route)
  :busy(reply) = problem else return problem
  if retries == @busy_retries { return problem }
  @waits.push((@sent.size - 1, reply.wait))
  if reply.wait == 60s { :too_slow } else { @take_step(name, route, retries + 1) }
}

fn Model.attempt(edit self, name: Name) -> NotPaired? {
  for at, step in Step.all {
    if @take_step(name, Route.all[at]) is some(problem) { return NotPaired { step, problem } }
  }

  none
}

// Only samples meet unstable weights here, and their 1300ms to settle has time for three asks,
// but not for a minute's wait.
fn Model.settle(edit self, name: Name, asks_left: Int = 3, retries: Int = 0) -> NotWeighed? {
  edit coming = @is_moving.get_or_insert(name.id, [])
  if not coming.is_empty() and coming.remove(0) {
    @sent.push("{name.id} weighing")
    return if asks_left == 1 { :unsettled } else { @settle(name, asks_left - 1) }
  }

  problem = try @ask(name, :weighing)
  :busy(reply) = problem else return :failed(problem)
  if retries == @busy_retries or (@has_samples and reply.wait == 60s) { return :failed(problem) }
  @waits.push((@sent.size - 1, reply.wait))
  @settle(name, asks_left, retries + 1)
}

// The gateway heard just the model's requests, and none of them during a wait.
fn Model.expect_heard(self) {
  expect Peers.heard() == @sent
  for (at, wait) in @waits {
    if Peers.arrivals.get(at + 1) is some(next) {
      expect next.time - Peers.arrivals[at].time >= wait
    }
  }
}

fn Model.weigh(edit self, name: Name, access: Access) -> Outcome {
  @cached.retain(other => other != name)
  answer = @settle(name)
  if answer is not some(:failed(:refused)) { @cached.push(name) }
  if @cached.size > @capacity { _ = @cached.remove(0) }

  reason = answer else return :weighed(access, Weighing { grams: "{Int(name)}", stable: true })
  :not_weighed(access, reason)
}

fn Model.reuse(edit self, name: Name) -> Outcome? {
  if not @cached.has(name) { return none }
  outcome = @weigh(name, :reused)
  if outcome is :not_weighed(_, :failed(:refused)) { none } else { outcome }
}

fn Model.pair(edit self, name: Name, attempts_left: Int = 3) -> Outcome {
  failure = @attempt(name) else return @weigh(name, :paired)
  if failure.problem is :too_slow and attempts_left > 1 {
    @pair(name, attempts_left - 1)
  } else {
    :not_paired(failure)
  }
}

fn Model.round(edit self, names: [Name]) -> List<Visit> {
  early = names.map(name => @reuse(name))
  List.filled_by(names.size, at => Visit {
    balance: names[at].id,
    outcome: early[at] else @reuse(names[at]) else @pair(names[at]),
  })
}

// With these limits, four rounds take far less than the five hours that a token lasts here.
type Names = List<Name> where it.size <= 8
type Troubles = List<(Name, Route, Trouble)> where it.size <= 40
type Retries = Int where 0 <= it <= 3
type Replies = Int where 0 <= it <= 12

test "every request, weight and reason is the one that the model gives" (
  names: Names,
  troubles: Troubles,
  tokens_expire: [Bool; 3],
  last_replies: Replies,
  capacity: Few,
  busy_retries: Retries,
) {
  set_time_limit(120s)
  Peers.lifetime_seconds = 5 * 3600
  for name in Name.all { Peers.grams[name.id] = "{Int(name)}" }
  for (name, route, trouble) in troubles {
    Peers.quirks.get_or_insert("{name.id} {route}", []).push(trouble.quirk)
  }

  with_gateway(gateway => {
    lab = Lab { gateway, policy, weighing_deadline: 10s }
    var cache = TokenCache.new(capacity), model = Model { troubles, capacity, busy_retries }
    for is_long_pause in tokens_expire {
      if is_long_pause {
        _ = tasks.sleep(5h)
        model.cached.clear()
      }

      expect run(lab, edit cache, names.map(name => name.id)) == model.round(names)
      model.expect_heard()
    }

    // One more round is interrupted, unless it ends first.
    most = model.sent.size + last_replies
    Peers.max_replies = most
    model.max_replies = most
    visits = tasks.cancel_when(
      () => run(lab, edit cache, names.map(name => name.id)),
      () => while Peers.arrivals.size <= most and tasks.sleep(1s) is :woke {},
    )
    expect visits == model.round(names)
    model.expect_heard()
  }, busy_retries: busy_retries)
}

// The trouble with a weighing comes after some unstable weights. With these limits, troubles and
// short pauses take less than the hour that a token lasts here.
type Wobbles = Int where 0 <= it <= 7
type Script = List<(Name, Route, Trouble, Wobbles)> where it.size <= 40
type Samples = List<(Name, Pause)> where it.size <= 16
type Pause = none_at_all | short | until_tokens_expire

test "every sample's requests, and its weight or reason, are those that the model gives" (
  requests: Samples,
  script: Script,
  capacity: Few,
  busy_retries: Retries,
) {
  set_time_limit(120s)
  Peers.lifetime_seconds = 3600
  for name in Name.all { Peers.grams[name.id] = "{Int(name)}" }

  var model = Model { troubles: [], capacity, busy_retries, has_samples: true }
  for (name, route, trouble, wobbles) in script {
    edit quirks = Peers.quirks.get_or_insert("{name.id} {route}", [])
    if route is :weighing {
      quirks.append(List.filled(wobbles, wobble))
      model.is_moving.get_or_insert(name.id, []).append(List.filled(wobbles, true) + [false])
    }

    quirks.push(trouble.quirk)
    model.troubles.push((name, route, trouble))
  }

  with_gateway(gateway => {
    lab = Lab { gateway, policy, weighing_deadline: 10s }
    var cache = TokenCache.new(capacity), plain = copy model
    for (name, pause) in requests {
      if pause is :short { _ = tasks.sleep(20s) }
      if pause is :until_tokens_expire {
        _ = tasks.sleep(1h)
        plain.cached.clear()
      }

      expected = plain.reuse(name) else plain.pair(name)
      expect weigh_sample(lab, edit cache, name.id, 1300ms) == expected
      plain.expect_heard()
    }
  }, busy_retries: busy_retries)

  expect_paired_before_weighed()
}
