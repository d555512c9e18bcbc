// The sessions that are kept for reuse, one for each balance.
import lru { Lru }
import ./balances { BalanceId }
import ./pairing { Session }

pub type Capacity = Int where it >= 1

// A sealed token can't be copied, so the cache shares each session with its caller.
pub type TokenCache { sessions: Lru<BalanceId, Frozen<Session>>, pub readonly capacity: Capacity }
  claim @sessions.entries.size <= @capacity
  claim every entry in @sessions.entries { entry.value.balance == entry.key }
  claim lru.is_well_formed(@sessions)
    and lru.is_within_limits(@sessions)
    and @sessions.max_entries == @capacity

pub fn TokenCache.new(capacity: Capacity) -> TokenCache {
  claim result.capacity == capacity

  // Only the number of sessions is limited, so they weigh nothing.
  TokenCache { sessions: Lru.new(max_entries: capacity, max_weight: 0), capacity }
}

// Returns the balance's session if its token may still be sent, and drops it otherwise.
pub fn TokenCache.find(edit self, balance: BalanceId, now: MonotonicTime) -> Frozen<Session>? {
  claim if result is some(session) { session.balance == balance }

  @sessions.get(balance, now)
}

// A full cache drops the session that was used longest ago, but not for one that's already useless.
pub fn TokenCache.keep(edit self, session: Frozen<Session>, now: MonotonicTime) {
  if now >= session.usable_until { return }
  _ = @sessions.put(session.balance, session, weight: 0, expires: session.usable_until)
}

pub fn TokenCache.forget(edit self, balance: BalanceId) { @sessions.remove(balance) }
