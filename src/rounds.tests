import client
import fake_net
import tasks
import server/scenarios { Peers }
import ./fake_lab {
  FakeLab, Few, Name, Quirk, Route, Trouble, expect_paired_before_weighed, policy, steps_of,
  with_gateway,
}
import ./gateway { Weighing }
import ./pairing { NotPaired }

with fake_net, Http = client.new_pool(quiet: true), Peers = FakeLab {}

const reading = Weighing { grams: "1.50", stable: true }
const paired: Outcome = :weighed(:paired, reading)
const reused: Outcome = :weighed(:reused, reading)

// Runs a round after each pause, and returns the outcomes of the last one.
fn last_round(list: [BalanceId], pauses: [Duration], capacity: Int = 9) -> List<Outcome> {
  outcomes = with_gateway(gateway => {
    lab = Lab { gateway, policy, weighing_deadline: 10s }
    var cache = TokenCache.new(capacity), visits = List<Visit>()
    for pause in pauses {
      _ = tasks.sleep(pause)
      visits = run(lab, edit cache, list)
    }

    visits.map(visit => visit.outcome)
  })

  expect_paired_before_weighed()
  outcomes
}

test "a live token is reused" {
  expect last_round(["B-1"], [0s, 889s]) == [reused]
  expect Peers.heard() == steps_of("B-1") + ["B-1 weighing", "B-1 weighing"]
}

test "a balance is paired again once its token is within the margin" {
  expect last_round(["B-1"], [0s, 890s]) == [paired]
}

test "a balance that's listed twice is paired once" {
  expect last_round(["B-1", "B-2", "B-1"], [0s]) == [paired, paired, reused]
}

test "a balance that doesn't pair isn't weighed, and doesn't stop the others" {
  Peers.quirks["B-1 code"] = [:status(403)]
  expect last_round(["B-1", "B-2"], [0s])
    == [:not_paired(NotPaired { step: :code, problem: :refused }), paired]
  expect not Peers.heard().has("B-1 weighing")
}

test "a lab that's larger than the cache still reuses every cached token" {
  expect last_round(["B-1", "B-2", "B-3"], [0s, 0s], capacity: 2) == [paired, reused, reused]
}

test "a cached token that's refused, or runs out while waiting, is replaced in the same round" {
  Peers.quirks["B-1 weighing"] = [:prompt, each(Quirk.status(401), :late(5s))]
  expect last_round(["B-1"], [0s, 888s]) == [paired]
  expect Peers.tokens.size == 2
}

test "a new token that's refused fails the balance, and isn't kept" {
  Peers.quirks["B-1 weighing"] = [:status(401)]
  expect last_round(["B-1", "B-1"], [0s]) == [:not_weighed(:paired, :failed(:refused)), paired]
}

test "a new token that's refused doesn't push out a live one" {
  Peers.quirks["B-2 weighing"] = [:status(401)]
  expect last_round(["B-1", "B-2"], [0s, 0s], capacity: 1) == [reused, paired]
}

test "a token is kept when a weighing fails for another reason" {
  Peers.quirks["B-1 weighing"] = [:status(503), :hang_up]
  expect last_round(["B-1", "B-1", "B-1"], [0s]) == [
    :not_weighed(:paired, :failed(:bad_status(503))),
    :not_weighed(:reused, :failed(:connection_lost)),
    reused,
  ]
}

test "a cached token that runs out during a busy wait is replaced once the wait is over" {
  Peers.quirks["B-1 weighing"] = [:prompt, :busy(503, 30)]
  expect last_round(["B-1"], [0s, 888s]) == [paired]
  expect Peers.heard()[5..] == ["B-1 weighing"] + steps_of("B-1") + ["B-1 weighing"]
  expect Peers.arrivals[6].time - Peers.arrivals[5].time >= 30s
}

test "a token whose lifetime is within the margin is never sent" {
  Peers.lifetime_seconds = each(0, 10)
  expect last_round(["B-1"], [0s]) == [:not_weighed(:paired, :token_ran_out)]
  expect Peers.heard() == steps_of("B-1")
}

type Seconds = Int where 0 <= it <= 70

// The fake checks the order of the steps, and the owner and age of each token that it's sent.
test "the rules hold whatever the gateway does" (
  names: List<Name>,
  troubles: List<(Name, Route, Trouble)>,
  pauses: [Seconds; 3],
  lifetime: Seconds,
  capacity: Few,
) {
  set_time_limit(120s)
  Peers.lifetime_seconds = lifetime
  for (name, route, trouble) in troubles {
    Peers.quirks.get_or_insert("{name.id} {route}", []).push(trouble.quirk)
  }

  for name in Name.all { Peers.grams[name.id] = "{Int(name)}.00" }

  outcomes = last_round(names.map(name => name.id), pauses.map(seconds => 1s * seconds), capacity)
  for at, name in names {
    // No balance is reported with another's weight.
    if outcomes[at] is :weighed(_, weight) { expect weight.grams == "{Int(name)}.00" }
  }
}

// What becomes of a balance's token. One that runs out does so while the next display is waiting.
type Fate = lasts | runs_out | refused
type Fates = List<Fate> where it.size <= 6

test "a live token is only dropped when the cache is full of live ones" (
  fates: Fates,
  capacity: Few,
) {
  set_time_limit(120s)
  list = List.filled_by(fates.size, at => BalanceId("B-{at}"))
  var live = List<BalanceId>()  // the oldest is first
  for at, balance in list {
    Peers.quirks["{balance} confirmation"] = [:late(5s)]
    match fates[at] {
      :lasts => {}
      :runs_out => Peers.lifetimes[balance] = 12
      :refused => Peers.quirks["{balance} weighing"] = [:status(401)]
    }

    if fates[at] is not :refused and live.size == capacity { _ = live.remove(0) }
    if fates[at] is :lasts { live.push(balance) }
  }

  expect last_round(list, [0s, 5s], capacity)
    == list.map(balance => if live.has(balance) { reused } else { paired })
}
