// Compares rounds and samples with a plain model of SPEC.md, README.md and NOTES.md, which predicts
// every request and every result. The model has to stay apart from the code that it checks.
import client
import fake_net
import tasks
import server/scenarios { Peers }
import ./busy { Busy }
import ./fake_lab {
  FakeLab, Few, Name, Route, Trouble, expect_paired_before_weighed, policy, with_gateway, wobble,
}
import ./gateway { Weighing }
import ./lab { Access, Lab, Outcome }
import ./pairing { NotPaired, Step }
import ./replies { Problem }
import ./rounds { Visit }
import ./samples
import ./token_cache { TokenCache }
import ./weighing { NotWeighed }

with fake_net, Http = client.new_pool(quiet: true), Peers = FakeLab {}

table problem_from(trouble: Trouble) -> Problem? {
  :prompt or :slow    => none
  :silent or :expired => :too_slow
  :refused            => :refused
  :broken             => :bad_status(500)
  :not_done           => :bad_status(201)
  :hang_up            => :connection_lost
  :busy               => :busy(Busy { status: 429, wait: 0s })
  :swamped            => :busy(Busy { status: 503, wait: 60s })
}

data Model {
  troubles: List<(Name, Route, Trouble)>,
  capacity: Int,
  busy_retries: Int,
  has_samples: Bool = false,
  waits: List<(Int, Duration)> = [],         // which of `sent` was followed by a wait, and how long
  is_moving: Map<Text, List<Bool>> = Map(),  // for each of a balance's coming weighings
  cached: List<Name> = [],                   // the one that was used longest ago is first
  sent: List<Text> = [],
  max_replies: Int? = none,  // the request after these is interrupted
}

fn Model.is_interrupted(self) -> Bool { @max_replies is some(most) and @sent.size > most }

fn Model.ask(edit self, name: Name, route: Route) -> Problem? {
  if not @is_interrupted() { @sent.push("{name.id} {route}") }
  if @is_interrupted() { return :interrupted }
  at = try @troubles.find_where(next => next.0 == name and next.1 == route)
  problem_from(@troubles.remove(at).2)
}

// A minute's wait outlasts the deadline of every step.
fn Model.take_step(edit self, name: Name, route: Route, retries: Int = 0) -> Problem? {
  problem = try @ask(name, route)
  :busy(reply) = problem else return problem
  if retries == @busy_retries { return problem }
  @waits.push((@sent.size - 1, reply.wait))
  if reply.wait == 60s { :too_slow } else { @take_step(name, route, retries + 1) }
}

fn Model.attempt(edit self, name: Name) -> NotPaired? {
  for at, step in Step.all {
    if @take_step(name, Route.all[at]) is some(problem) { return NotPaired { step, problem } }
  }

  none
}

// Only samples meet unstable weights here, and their 1300ms to settle has time for three asks,
// but not for a minute's wait.
fn Model.settle(edit self, name: Name, asks_left: Int = 3, retries: Int = 0) -> NotWeighed? {
  edit coming = @is_moving.get_or_insert(name.id, [])
  if not coming.is_empty() and coming.remove(0) {
    @sent.push("{name.id} weighing")
    return if asks_left == 1 { :unsettled } else { @settle(name, asks_left - 1) }
  }

  problem = try @ask(name, :weighing)
  :busy(reply) = problem else return :failed(problem)
  if retries == @busy_retries or (@has_samples and reply.wait == 60s) { return :failed(problem) }
  @waits.push((@sent.size - 1, reply.wait))
  @settle(name, asks_left, retries + 1)
}

// The gateway heard just the model's requests, and none of them during a wait.
fn Model.expect_heard(self) {
  expect Peers.heard() == @sent
  for (at, wait) in @waits {
    if Peers.arrivals.get(at + 1) is some(next) {
      expect next.time - Peers.arrivals[at].time >= wait
    }
  }
}

fn Model.weigh(edit self, name: Name, access: Access) -> Outcome {
  @cached.retain(other => other != name)
  answer = @settle(name)
  if answer is not some(:failed(:refused)) { @cached.push(name) }
  if @cached.size > @capacity { _ = @cached.remove(0) }

  reason = answer else return :weighed(access, Weighing { grams: "{Int(name)}", stable: true })
  :not_weighed(access, reason)
}

fn Model.reuse(edit self, name: Name) -> Outcome? {
  if not @cached.has(name) { return none }
  outcome = @weigh(name, :reused)
  if outcome is :not_weighed(_, :failed(:refused)) { none } else { outcome }
}

fn Model.pair(edit self, name: Name, attempts_left: Int = 3) -> Outcome {
  failure = @attempt(name) else return @weigh(name, :paired)
  if failure.problem is :too_slow and attempts_left > 1 {
    @pair(name, attempts_left - 1)
  } else {
    :not_paired(failure)
  }
}

fn Model.round(edit self, names: [Name]) -> List<Visit> {
  early = names.map(name => @reuse(name))
  List.filled_by(names.size, at => Visit {
    balance: names[at].id,
    outcome: early[at] else @reuse(names[at]) else @pair(names[at]),
  })
}

// With these limits, four rounds take far less than the five hours that a token lasts here.
type Names = List<Name> where it.size <= 8
type Troubles = List<(Name, Route, Trouble)> where it.size <= 40
type Retries = Int where 0 <= it <= 3
type Replies = Int where 0 <= it <= 12

test "every request, weight and reason is the one that the model gives" (
  names: Names,
  troubles: Troubles,
  tokens_expire: [Bool; 3],
  last_replies: Replies,
  capacity: Few,
  busy_retries: Retries,
) {
  set_time_limit(120s)
  Peers.lifetime_seconds = 5 * 3600
  for name in Name.all { Peers.grams[name.id] = "{Int(name)}" }
  for (name, route, trouble) in troubles {
    Peers.quirks.get_or_insert("{name.id} {route}", []).push(trouble.quirk)
  }

  with_gateway(gateway => {
    lab = Lab { gateway, policy, weighing_deadline: 10s }
    var cache = TokenCache.new(capacity), model = Model { troubles, capacity, busy_retries }
    for is_long_pause in tokens_expire {
      if is_long_pause {
        _ = tasks.sleep(5h)
        model.cached.clear()
      }

      expect rounds.run(lab, edit cache, names.map(name => name.id)) == model.round(names)
      model.expect_heard()
    }

    // One more round is interrupted, unless it ends first.
    most = model.sent.size + last_replies
    Peers.max_replies = most
    model.max_replies = most
    visits = tasks.cancel_when(
      () => rounds.run(lab, edit cache, names.map(name => name.id)),
      () => while Peers.arrivals.size <= most and tasks.sleep(1s) is :woke {},
    )
    expect visits == model.round(names)
    model.expect_heard()
  }, busy_retries: busy_retries)
}

// The trouble with a weighing comes after some unstable weights. With these limits, troubles and
// short pauses take less than the hour that a token lasts here.
type Wobbles = Int where 0 <= it <= 7
type Script = List<(Name, Route, Trouble, Wobbles)> where it.size <= 40
type Samples = List<(Name, Pause)> where it.size <= 16
type Pause = none_at_all | short | until_tokens_expire

test "every sample's requests, and its weight or reason, are those that the model gives" (
  requests: Samples,
  script: Script,
  capacity: Few,
  busy_retries: Retries,
) {
  set_time_limit(120s)
  Peers.lifetime_seconds = 3600
  for name in Name.all { Peers.grams[name.id] = "{Int(name)}" }

  var model = Model { troubles: [], capacity, busy_retries, has_samples: true }
  for (name, route, trouble, wobbles) in script {
    edit quirks = Peers.quirks.get_or_insert("{name.id} {route}", [])
    if route is :weighing {
      quirks.append(List.filled(wobbles, wobble))
      model.is_moving.get_or_insert(name.id, []).append(List.filled(wobbles, true) + [false])
    }

    quirks.push(trouble.quirk)
    model.troubles.push((name, route, trouble))
  }

  with_gateway(gateway => {
    lab = Lab { gateway, policy, weighing_deadline: 10s }
    var cache = TokenCache.new(capacity), plain = copy model
    for (name, pause) in requests {
      if pause is :short { _ = tasks.sleep(20s) }
      if pause is :until_tokens_expire {
        _ = tasks.sleep(1h)
        plain.cached.clear()
      }

      expected = plain.reuse(name) else plain.pair(name)
      expect samples.weigh_sample(lab, edit cache, name.id, 1300ms) == expected
      plain.expect_heard()
    }
  }, busy_retries: busy_retries)

  expect_paired_before_weighed()
}
