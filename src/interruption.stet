// Ctrl-C and SIGTERM, which cancel the work so that it can report what it has.
import sockets { SignalQueue }
import tasks
import unix

// How long a signal leaves for the report, which only matters if output isn't being read. A log
// line that nobody reads can block the program for about 7s, and the report has to outlast that.
const grace_period = 10s

const stop_signals: [unix.SignalKind] = [:int, :term]

// Returns `work`'s exit code, unless a signal came. Then the program ends by that signal, once
// `work` has returned. `work` has to provide `PendingSignal` with the value that it's given.
pub fn catch_signals(work: fn(Queued) -> u8) -> u8 {
  // Signals are caught twice over. `until_signal` cancels the work, which ends any wait, but that
  // cancel comes a little late. The queue ends no wait, but tells `is_interrupted` of a signal at
  // once.
  (exit_code, received) = sockets.until_signal(stop_signals, grace_period, () => {
    sockets.receive_signals(stop_signals, signals => work(Queued { signals }))
  })

  if received is some(signal) { Signals.exit_with_signal(signal) }
  exit_code
}

// The cancel lags behind its signal. A program that's killed while it's suspended wakes to its
// timers and replies first, so every look has to catch up.
pub fn is_interrupted() -> Bool {
  _ = PendingSignal.catch_up()
  tasks.is_canceled()
}

// What the latest look showed.
pub spec fn was_interrupted() -> Bool { last is_interrupted() returned true }

pub port PendingSignal {
  // If a signal has been sent, waits for its cancel.
  catch_up() within forever -> done
}

// A queue has each signal as soon as it's sent.
pub data Queued { signals: read SignalQueue }

pub Queued is PendingSignal {
  fn catch_up(self) -> PendingSignal.catch_up {
    // The cancel ends this sleep. There's none for a signal that was ignored at startup, as Ctrl-C
    // is in a script's background job.
    if @signals.next(wait: 0s) is not none { _ = tasks.sleep(100ms) }
    :done
  }
}

// Where there are no signals, as in a module's tests, a cancel has nothing to lag behind.
default PendingSignal = NoSignals {}

type NoSignals {}

NoSignals is PendingSignal {
  fn catch_up(self) -> PendingSignal.catch_up { :done }
}
