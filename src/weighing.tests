import client
import fake_net { ConnectOutcome }
import tasks
import server/scenarios { Peers }
import ./busy { Busy }
import ./fake_lab { FakeLab, Quirk, policy, steps_of, with_gateway, wobble }
import ./pairing

with fake_net, Http = client.new_pool(quiet: true), Peers = FakeLab {}

// Pairs B-1, and waits until its token can only be used for `time_left` more.
fn aged_session(gateway: Gateway, time_left: Duration) -> Session {
  session = pairing.pair(gateway, "B-1", policy)
  _ = tasks.sleep(session.usable_until - time_left - Clock.monotonic())
  session
}

test "a token is used up to its expiry less the margin" {
  with_gateway(gateway => {
    expect weigh_once(gateway, aged_session(gateway, 5ms), 10s)
      == Weighing { grams: "1.50", stable: true }
  })
}

test "a token isn't sent from then on" {
  time_left = each(0s, -1ms, -10s, -1h)
  with_gateway(gateway => {
    expect weigh_once(gateway, aged_session(gateway, time_left), 10s) fails :token_ran_out
  })

  expect Peers.heard() == steps_of("B-1")
}

test "a slow connection can't carry a token past its time" {
  (time_left, connect_ms) = each((2s, 2001), (2s, 5000), (1us, 2))
  with_gateway(
    gateway => {
      expect weigh_once(gateway, aged_session(gateway, time_left), 10s) fails :token_ran_out
      _ = tasks.sleep(1m)
    },
    dials: List.filled(4, ConnectOutcome.delay(0)) + [:delay(connect_ms)],
  )
  expect Peers.heard() == steps_of("B-1")
}

test "a weighing has a deadline of its own" {
  Peers.quirks["B-1 weighing"] = [:late(10_001ms)]
  with_gateway(gateway => {
    expect weigh_once(gateway, aged_session(gateway, 1m), 10s) fails :failed(:too_slow)
  })
}

test "a token isn't sent again when its connection is lost" {
  Peers.quirks["B-1 weighing"] = [:hang_up]
  with_gateway(gateway => {
    session = pairing.pair(gateway, "B-1", policy)
    expect weigh_once(gateway, session, 10s) fails :failed(:connection_lost)
    _ = tasks.sleep(1m)
  })

  expect Peers.heard() == steps_of("B-1") + ["B-1 weighing"]
}

// ## Settling

const stable = Weighing { grams: "1.50", stable: true }

// The simulated network adds a few milliseconds to each ask.
fn has_taken(start: MonotonicTime, expected: Duration) -> Bool {
  expected <= Clock.monotonic() - start <= expected + 20ms
}

test "settling waits 500ms after each unstable weight, and ends at the first stable one" {
  Peers.quirks["B-1 weighing"] = [wobble, :unstable("9.98", 300ms), :prompt, wobble]
  with_gateway(gateway => {
    (session, start) = (aged_session(gateway, 1m), Clock.monotonic())
    expect weigh_until_stable(gateway, session, 10s, 10s) == stable
    expect has_taken(start, 1300ms)
  })

  expect Peers.count_of("B-1 weighing") == 3
}

test "no further ask starts after the settle deadline" {
  (settle_deadline, expected) = each((1us, 1), (500ms, 1), (550ms, 2), (1300ms, 3), (10s, 20))
  Peers.quirks["B-1 weighing"] = List.filled(expected, wobble)
  with_gateway(gateway => {
    (session, start) = (aged_session(gateway, 1m), Clock.monotonic())
    expect weigh_until_stable(gateway, session, 10s, settle_deadline) fails :unsettled
    expect has_taken(start, settle_deadline)
  })

  expect Peers.count_of("B-1 weighing") == expected
}

test "an ask that's under way at the settle deadline keeps its own, and counts" {
  Peers.quirks["B-1 weighing"] = [wobble, :late(9s), wobble, :late(11s), :unstable("9.98", 9s)]
  with_gateway(gateway => {
    session = aged_session(gateway, 1m)
    expect weigh_until_stable(gateway, session, 10s, 1s) == stable
    expect weigh_until_stable(gateway, session, 10s, 1s) fails :failed(:too_slow)
    expect weigh_until_stable(gateway, session, 10s, 1s) fails :unsettled
  })

  expect Peers.count_of("B-1 weighing") == 5
}

test "between two asks, the earlier of the margin and the settle deadline is the reason" {
  (time_left, reason) = each(
    (1200ms, NotWeighed.token_ran_out),
    (1300ms, NotWeighed.token_ran_out),
    (1400ms, NotWeighed.unsettled),
  )
  Peers.quirks["B-1 weighing"] = List.filled(3, wobble)
  with_gateway(gateway => {
    expect weigh_until_stable(gateway, aged_session(gateway, time_left), 10s, 1300ms) fails reason
  })

  expect Peers.count_of("B-1 weighing") == 3
}

test "a token isn't sent past its margin while settling" {
  Peers.quirks["B-1 weighing"] = [wobble, wobble]
  with_gateway(gateway => {
    expect weigh_until_stable(gateway, aged_session(gateway, 800ms), 10s, 10s) fails :token_ran_out
  })

  expect Peers.count_of("B-1 weighing") == 2
}

// ## A busy gateway

test "a weighing that's sent again has its whole deadline again" {
  Peers.quirks["B-1 weighing"] = [:busy(429, 60), :late(9997ms), :busy(429, 1), :late(10_001ms)]
  with_gateway(gateway => {
    session = aged_session(gateway, 10m)
    expect weigh_with_retries(gateway, session, 10s) == stable
    expect weigh_with_retries(gateway, session, 10s) fails :failed(:too_slow)
  })

  expect Peers.count_of("B-1 weighing") == 4
    and 60s <= Peers.time_to_repeat("B-1 weighing") <= 60s + 10ms
}

test "a busy weighing with no retries left fails at once" {
  Peers.quirks["B-1 weighing"] = List.filled(3, Quirk.busy(503, 1)) + [:busy(429, 60)]
  with_gateway(gateway => {
    (session, start) = (aged_session(gateway, 10m), Clock.monotonic())
    expect weigh_with_retries(gateway, session, 10s) fails :failed(:busy(Busy {
      status: 429,
      wait: 60s,
    }))

    expect has_taken(start, 3s)
  })

  expect Peers.count_of("B-1 weighing") == 4
}

test "a token that reaches its margin during a wait isn't sent again, and the wait goes on" {
  Peers.quirks["B-1 weighing"] = [:busy(503, 5)]
  with_gateway(gateway => {
    (session, start) = (aged_session(gateway, each(1s, 5s)), Clock.monotonic())
    expect weigh_with_retries(gateway, session, 10s) fails :token_ran_out
    expect has_taken(start, 5s)
  })

  expect Peers.count_of("B-1 weighing") == 1
}

test "an interrupted wait is the reason, even if the token has run out by then" {
  Peers.quirks["B-1 weighing"] = [:busy(503, 60)]
  with_gateway(gateway => {
    session = aged_session(gateway, 1s)
    tasks.cancel_when(
      () => expect weigh_with_retries(gateway, session, 10s) fails :failed(:interrupted),
      () => _ = tasks.sleep(2s),
    )
  })
}

test "each ask while settling has its own count of retries" {
  busy = List.filled(3, Quirk.busy(503, 1))
  Peers.quirks["B-1 weighing"] = busy + [wobble] + busy
  with_gateway(
    gateway => expect weigh_until_stable(gateway, aged_session(gateway, 1m), 10s, 10s) == stable
  )
  expect Peers.count_of("B-1 weighing") == 8
}

test "a retry that would start after the settle deadline fails at once, whatever the token's age" {
  Peers.quirks["B-1 weighing"] = [wobble, :busy(503, 2)]
  with_gateway(gateway => {
    (session, start) = (aged_session(gateway, each(1s, 1m)), Clock.monotonic())
    expect weigh_until_stable(gateway, session, 10s, 2500ms) fails :failed(:busy(Busy {
      status: 503,
      ..,
    }))

    expect has_taken(start, 500ms)
  })

  expect Peers.count_of("B-1 weighing") == 2
}

test "a retry that starts before the settle deadline keeps its own, and counts" {
  Peers.quirks["B-1 weighing"] = [:busy(503, 2), :late(9s)]
  with_gateway(
    gateway => expect weigh_until_stable(gateway, aged_session(gateway, 1m), 10s, 2010ms) == stable
  )
}
