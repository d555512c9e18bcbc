import client
import fake_net
import tasks
import server/scenarios { Peers }
import ./fake_lab { FakeLab, policy, with_gateway }
import ./gateway { Gateway }
import ./pairing

with fake_net, Http = client.new_pool(quiet: true), Peers = FakeLab {}

fn paired(gateway: Gateway, balance: BalanceId) -> Frozen<Session> {
  Frozen.of(pairing.pair(gateway, balance, policy))
}

fn TokenCache.holders(self) -> List<BalanceId> {
  @sessions.entries.map(entry => entry.key).sorted()
}

test "a full cache drops the token that was used longest ago" {
  with_gateway(gateway => {
    var cache = TokenCache.new(2)
    cache.keep(paired(gateway, "B-1"), Clock.monotonic())
    cache.keep(paired(gateway, "B-2"), Clock.monotonic())
    expect cache.find("B-1", Clock.monotonic()) is not none

    cache.keep(paired(gateway, "B-3"), Clock.monotonic())
    expect cache.holders() == ["B-1", "B-3"]
  })
}

test "a token is dropped at its expiry less the margin" {
  with_gateway(gateway => {
    var cache = TokenCache.new(2)
    session = paired(gateway, "B-1")
    cache.keep(session, Clock.monotonic())
    expect cache.find("B-1", session.usable_until - 1us) is not none
    expect cache.find("B-1", session.usable_until) is none
    expect cache.holders().is_empty()
  })
}

test "a token that arrives too late to use doesn't push out a live one" {
  with_gateway(gateway => {
    var cache = TokenCache.new(1)
    cache.keep(paired(gateway, "B-1"), Clock.monotonic())
    Peers.lifetime_seconds = 10
    cache.keep(paired(gateway, "B-2"), Clock.monotonic())
    expect cache.holders() == ["B-1"]
  })
}

test "a token that has run out in the cache doesn't push out a live one" {
  with_gateway(gateway => {
    var cache = TokenCache.new(2)
    cache.keep(paired(gateway, "B-1"), Clock.monotonic())
    Peers.lifetime_seconds = 30
    cache.keep(paired(gateway, "B-2"), Clock.monotonic())

    _ = tasks.sleep(30s)
    cache.keep(paired(gateway, "B-3"), Clock.monotonic())
    expect cache.holders() == ["B-1", "B-3"]
  })
}
