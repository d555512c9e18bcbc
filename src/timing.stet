// Readings of the monotonic clock.

// Returns the end of a deadline that starts now.
pub fn due_in(deadline: Duration) -> MonotonicTime {
  claim last Clock.monotonic() returned now and result == now + deadline

  Clock.monotonic() + deadline
}

pub fn time_until(end: MonotonicTime) -> Duration {
  claim last Clock.monotonic() returned now and result == end - now

  end - Clock.monotonic()
}
