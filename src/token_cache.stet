// The sessions that are kept for reuse, one for each balance.
import lru { Lru }
import ./balances { BalanceId }
import ./pairing { Session }

pub type Capacity = Int where it >= 1

// A sealed token can't be copied, so the cache shares each session with its caller.
pub type TokenCache { sessions: Lru<BalanceId, Frozen<Session>>, pub readonly capacity: Capacity }
  claim @sessions.entries.size <= @capacity
  claim every entry in @sessions.entries { entry.value.balance == entry.key }
  claim lru.is_well_formed(@sessions)
    and lru.is_within_limits(@sessions)
    and @sessions.max_entries == @capacity
  claim every method { @capacity == old @capacity }

pub spec fn TokenCache.holds(self, session: Session) -> Bool {
  any entry in @sessions.entries { identical(entry.value, session) }
}

pub fn TokenCache.new(capacity: Capacity) -> TokenCache {
  claim result.capacity == capacity
  claim every session: Session { not result.holds(session) }

  // Only the number of sessions is limited, so they weigh nothing.
  TokenCache { sessions: Lru.new(max_entries: capacity, max_weight: 0), capacity }
}

// Returns the balance's session if its token may still be sent, and drops it otherwise.
pub fn TokenCache.find(edit self, balance: BalanceId, now: MonotonicTime) -> Frozen<Session>? {
  claim if result is some(session) { session.balance == balance and (old self).holds(session) }
  claim every kept: Session {
    if @holds(kept) { (old self).holds(kept) }
  }

  @sessions.get(balance, now)
}

// A cache that's full of live sessions drops the one that was used longest ago, but not for one
// that's already useless.
pub fn TokenCache.keep(edit self, session: Frozen<Session>, now: MonotonicTime) {
  claim every kept: Session {
    if @holds(kept) { (old self).holds(kept) or identical(kept, session) }
  }

  @drop_expired(now)
  if now >= session.usable_until { return }
  _ = @sessions.put(session.balance, session, weight: 0, expires: session.usable_until)
}

pub fn TokenCache.forget(edit self, balance: BalanceId) {
  claim every kept: Session {
    if @holds(kept) { (old self).holds(kept) }
  }

  @sessions.remove(balance)
}

// `Lru.remove_expired` stops at the first live session, and they don't expire in the order of use.
fn TokenCache.drop_expired(edit self, now: MonotonicTime) {
  claim every kept: Session {
    if @holds(kept) { (old self).holds(kept) }
  }

  expired = @sessions.entries.filter(entry => now >= entry.value.usable_until)
  for entry in expired { @forget(entry.key) }
}
