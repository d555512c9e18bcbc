import client
import fake_net
import sim
import server/scenarios { Peers }
import ./busy { Busy }
import ./fake_lab { FakeLab, Quirk, policy, steps_of, with_gateway }

with fake_net, Http = client.new_pool(quiet: true), Peers = FakeLab {}

table deadline_of(step: Step) -> Duration {
  :challenge    => 5s
  :confirmation => 60s
  :code         => 10s
  :token        => 5s
}

// The simulated network takes up to 1 ms each way.
test "each step may use nearly all of its own deadline" {
  for step in Step.all {
    Peers.quirks["B-1 {step}"] = [:late(deadline_of(step) - 3ms)]
  }

  with_gateway(gateway => expect pair(gateway, "B-1", policy).balance == "B-1")
  expect Peers.heard() == steps_of("B-1")
}

test "a step that misses its deadline, or the gateway's, restarts pairing from the first step" {
  step = each(Step.all)
  Peers.quirks["B-1 {step}"] = [each(Quirk.late(deadline_of(step) + 1ms), :status(410))]
  with_gateway(gateway => _ = pair(gateway, "B-1", policy))
  expect Peers.heard() == steps_of("B-1", Int(step) + 1) + steps_of("B-1")
}

test "a gateway that never accepts the connection misses the deadline too" {
  with_gateway(gateway => _ = pair(gateway, "B-1", policy), dials: [
    :delay(0),
    :delay(0),
    :delay(0),
    :silent,
    :delay(0),
  ])
  expect Peers.heard() == steps_of("B-1", 3) + steps_of("B-1")
}

test "pairing fails with the last step that was missed, once the attempts run out" {
  Peers.quirks["B-1 token"] = [:late(1h)]
  Peers.quirks["B-1 code"] = [:prompt, :late(1h), :late(1h)]
  with_gateway(gateway => {
    expect pair(gateway, "B-1", policy) fails NotPaired { step: :code, problem: :too_slow }
  })

  expect Peers.heard() == steps_of("B-1") + steps_of("B-1", 3) + steps_of("B-1", 3)
}

test "a step that fails for any other reason isn't tried again" {
  step = each(Step.all)
  (quirk, problem) = each(
    (Quirk.status(403), Problem.refused),
    (Quirk.status(503), Problem.bad_status(503)),
    (Quirk.hang_up, Problem.connection_lost),
  )
  Peers.quirks["B-1 {step}"] = [quirk]
  expected = NotPaired { step, problem }
  with_gateway(gateway => expect pair(gateway, "B-1", policy) fails expected)
  expect Peers.heard() == steps_of("B-1", Int(step) + 1)
}

test "a slow reply doesn't lengthen a token's life" {
  Peers.quirks["B-1 confirmation"] = [:late(30s)]
  Peers.quirks["B-1 token"] = [:late(4s)]
  with_gateway(gateway => {
    session = pair(gateway, "B-1", policy)
    issued = Peers.tokens.values()[0]
    expect 0s <= issued.expires - 10s - session.usable_until <= 1ms
  })
}

test "each attempt has a new code, of 32 hex digits" {
  Peers.quirks["B-1 token"] = [:late(1h)]
  with_gateway(
    gateway => for balance in ["B-1", "B-2", "B-1"] { _ = pair(gateway, balance, policy) }
  )

  expect Peers.codes.size == 4 and Set.of(Peers.codes).size == 4
  expect Peers.codes.all(code => codec.from_hex(code)?.size == 16)
}

// ## Polls for a confirmation

// In milliseconds.
type Span = Int where 0 <= it <= 3000
type Lag = Int where 0 <= it <= 190

// `lag` is how long the gateway takes over each poll. Closing its connection takes 2ms more.
test "a confirmation pairs if it's made in time for a poll 200ms before the deadline" (
  confirmed: Span,
  to_spare: Span,
  lag: Lag,
) {
  // The network's own delays would add an unknown amount to `lag`.
  fake_net.Network.set_faults(fake_net.Faults { max_delay_ms: 0, slow_writes_per_1000: 0 })
  sim.set_max_delay(0ms)

  Peers.confirm_after["B-1"] = 1ms * confirmed
  Peers.quirks["B-1 confirmation"] = List.filled(9, Quirk.late(1ms * lag))
  confirmation = 1ms * (confirmed + lag + to_spare) + 202ms
  deadlines = Deadlines { ..policy.deadlines, confirmation }
  with_gateway(gateway => _ = pair(gateway, "B-1", Policy { ..policy, deadlines, max_attempts: 1 }))
}

// ## A busy gateway

test "a busy step is sent again after its wait, in the same attempt" {
  (step, seconds) = (each(Step.all), each(0, 4))
  Peers.quirks["B-1 {step}"] = [:busy(each(429, 503), seconds)]
  with_gateway(gateway => _ = pair(gateway, "B-1", Policy { ..policy, max_attempts: 1 }))
  expect Peers.heard() == steps_of("B-1", Int(step) + 1) + steps_of("B-1")[Int(step)..]
  expect 1s * seconds <= Peers.time_to_repeat("B-1 {step}") <= 1s * seconds + 10ms
}

test "a busy reply with no retries left fails at once, and pairing doesn't start again" {
  step = each(Step.all)
  Peers.quirks["B-1 {step}"] = List.filled(3, Quirk.busy(503, 0)) + [:busy(429, 60)]
  expected = NotPaired { step, problem: :busy(Busy { status: 429, wait: 60s }) }
  with_gateway(gateway => {
    start = Clock.monotonic()
    expect pair(gateway, "B-1", policy) fails expected
    expect Clock.monotonic() - start < 1s
  })

  expect Peers.heard() == steps_of("B-1", Int(step)) + List<Text>.filled(4, "B-1 {step}")
}

test "each step, and each poll for a confirmation, has its own count of retries" {
  busy = List.filled(3, Quirk.busy(503, 1))
  for step in Step.all { Peers.quirks["B-1 {step}"] = busy }
  Peers.quirks["B-1 confirmation"] = busy + [:status(202)] + busy
  with_gateway(gateway => _ = pair(gateway, "B-1", Policy { ..policy, max_attempts: 1 }))
  expect Peers.arrivals.size == 20
}

test "a wait that outlasts its step's deadline is served in full, and then pairing starts again" {
  step = each(Step.all)
  Peers.quirks["B-1 {step}"] = [:busy(503, 60)]
  with_gateway(gateway => _ = pair(gateway, "B-1", policy))
  expect Peers.heard() == steps_of("B-1", Int(step) + 1) + steps_of("B-1")
  expect Peers.arrivals[Int(step) + 1].time - Peers.arrivals[Int(step)].time >= 60s
}

test "a step that's sent again only has what's left of its deadline" {
  step = each(Step.all)
  Peers.quirks["B-1 {step}"] = [:busy(503, 2), :late(deadline_of(step) - 1s)]
  with_gateway(gateway => {
    expect pair(gateway, "B-1", Policy { ..policy, max_attempts: 1 }) fails NotPaired {
      problem: :too_slow,
      ..,
    }
  })

  expect Peers.heard() == steps_of("B-1", Int(step) + 1) + ["B-1 {step}"]
}
