import client
import fake_net { ConnectOutcome }
import tasks
import server/scenarios { Peers }
import ./fake_lab { FakeLab, policy, steps_of, with_gateway }
import ./pairing

with fake_net, Http = client.new_pool(quiet: true), Peers = FakeLab {}

// Pairs B-1, and waits until its token can only be used for `time_left` more.
fn aged_session(gateway: Gateway, time_left: Duration) -> Session {
  session = pairing.pair(gateway, "B-1", policy)
  _ = tasks.sleep(session.usable_until - time_left - Clock.monotonic())
  session
}

test "a token is used up to its expiry less the margin" {
  with_gateway(gateway => {
    expect weigh(gateway, aged_session(gateway, 5ms), 10s)
      == Weighing { grams: "1.50", stable: true }
  })
}

test "a token isn't sent from then on" {
  time_left = each(0s, -1ms, -10s, -1h)
  with_gateway(gateway => {
    expect weigh(gateway, aged_session(gateway, time_left), 10s) fails :token_ran_out
  })

  expect Peers.heard == steps_of("B-1")
}

test "a slow connection can't carry a token past its time" {
  (time_left, connect_ms) = each((2s, 2001), (2s, 5000), (1us, 2))
  with_gateway(
    gateway => {
      expect weigh(gateway, aged_session(gateway, time_left), 10s) fails :token_ran_out
      _ = tasks.sleep(1m)
    },
    dials: List.filled(4, ConnectOutcome.delay(0)) + [:delay(connect_ms)],
  )
  expect Peers.heard == steps_of("B-1")
}

test "a weighing has a deadline of its own" {
  Peers.quirks["B-1 weighing"] = [:late(10_001ms)]
  with_gateway(gateway => {
    expect weigh(gateway, aged_session(gateway, 1m), 10s) fails :failed(:too_slow)
  })
}

test "a token isn't sent again when its connection is lost" {
  Peers.quirks["B-1 weighing"] = [:hang_up]
  with_gateway(gateway => {
    session = pairing.pair(gateway, "B-1", policy)
    expect weigh(gateway, session, 10s) fails :failed(:connection_lost)
    _ = tasks.sleep(1m)
  })

  expect Peers.heard == steps_of("B-1") + ["B-1 weighing"]
}
