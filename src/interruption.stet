// Ctrl-C and SIGTERM, which main turns into a cancel.
import sockets { SignalQueue }
import tasks

// The cancel lags behind its signal. A program that's killed while it's suspended wakes to its
// timers and replies first, so every look has to catch up.
pub fn is_interrupted() -> Bool {
  _ = PendingSignal.catch_up()
  tasks.is_canceled()
}

// What the latest look showed.
pub spec fn was_interrupted() -> Bool { last is_interrupted() returned true }

pub port PendingSignal {
  // If a signal has been sent, waits for its cancel.
  catch_up() within forever -> done
}

// A queue has each signal as soon as it's sent.
pub data Queued { signals: read SignalQueue }

pub Queued is PendingSignal {
  fn catch_up(self) -> PendingSignal.catch_up {
    // The cancel ends this sleep. There's none for a signal that was ignored at startup, as Ctrl-C
    // is in a script's background job.
    if @signals.next(wait: 0s) is not none { _ = tasks.sleep(100ms) }
    :done
  }
}

// Where there are no signals, as in a module's tests, a cancel has nothing to lag behind.
default PendingSignal = NoSignals {}

type NoSignals {}

NoSignals is PendingSignal {
  fn catch_up(self) -> PendingSignal.catch_up { :done }
}
