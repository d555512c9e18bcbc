// Ctrl-C and SIGTERM, which main turns into a cancel.
import tasks

pub fn is_interrupted() -> Bool { tasks.is_canceled() }

// A program that's killed while it's suspended wakes to its timers and replies first, and only
// notices the signal at its next wait. A wait of 0s isn't enough.
pub fn notice_signals() { _ = tasks.sleep(1ms) }

// What the latest look showed.
pub spec fn was_interrupted() -> Bool { last is_interrupted() returned true }
