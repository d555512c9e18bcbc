// Ctrl-C and SIGTERM, which main turns into a cancel.
import tasks

pub fn is_interrupted() -> Bool { tasks.is_canceled() }

// What the latest look showed.
pub spec fn was_interrupted() -> Bool { last is_interrupted() returned true }
