import client
import fake_net
import server/scenarios { Peers }
import ./fake_lab { FakeLab, Quirk, policy, with_gateway, wobble }
import ./gateway { Weighing }
import ./weighing { NotWeighed }

with fake_net, Http = client.new_pool(quiet: true), Peers = FakeLab {}

const reading = Weighing { grams: "1.50", stable: true }
const paired: Outcome = :weighed(:paired, reading)
const reused: Outcome = :weighed(:reused, reading)

// Weighs this many samples on B-1. Each has time for three asks.
fn samples(count: Int) -> List<Outcome> {
  with_gateway(gateway => {
    lab = Lab { gateway, policy, weighing_deadline: 10s }
    var cache = TokenCache.new(9)
    List.filled_by(count, _ => weigh_sample(lab, edit cache, "B-1", 1300ms))
  })
}

test "a sample that doesn't settle keeps its token" {
  Peers.quirks["B-1 weighing"] = List.filled(8, wobble)
  expect samples(3)
    == [:not_weighed(:paired, :unsettled), :not_weighed(:reused, :unsettled), reused]
}

test "a cached token that's spent while settling is replaced, and settling starts afresh" {
  Peers.lifetime_seconds = 15
  spent = each(Quirk.status(401), :late(9s))
  Peers.quirks["B-1 weighing"] = [:prompt, wobble, wobble, spent, wobble, wobble]
  expect samples(2) == [paired, paired]
  expect Peers.tokens.size == 2
}

test "a new token that's spent while settling fails its sample, and isn't kept" {
  Peers.lifetime_seconds = 15
  (spent, reason) = each(
    (Quirk.status(401), NotWeighed.failed(:refused)),
    (Quirk.late(9s), NotWeighed.token_ran_out),
  )
  Peers.quirks["B-1 weighing"] = [wobble, spent]
  expect samples(2) == [:not_weighed(:paired, reason), paired]
}
