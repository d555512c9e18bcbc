// A round fetches one weighing from each balance on a list, and pairs those that need it.
import io
import tasks
import ./balances { BalanceId }
import ./gateway { Gateway }
import ./interruption { is_interrupted, was_interrupted }
import ./lab { Lab, Outcome, has_weight, is_outcome_of, only_gains_paired }
import ./pairing { Session, was_paired }
import ./report
import ./token_cache { Capacity, TokenCache }
import ./weighing

pub type RoundCount = Int where it >= 1
pub data Visit { balance: BalanceId, outcome: Outcome }

// Runs the rounds, and prints the report of each. Returns whether every weighing was fetched.
pub fn weigh_all(
  lab: Lab,
  list: [BalanceId],
  cache_size: Capacity,
  round_count: RoundCount,
  pause: Duration,
) -> Bool {
  // Each round visits the whole list, and its report is written before the next one starts.
  claim before run(_, _, visited) {
    visited == list and io.write_stdout.calls.size == run.calls.size
  }

  claim before io.write_stdout(text) {
    last run returned visits and text.ends_with(report.of_round(visits))
  }

  // Only an interruption stops the rounds early, and even then each one that began is reported.
  claim before run { last is_interrupted() returned false }
  claim if succeeds { io.write_stdout.calls.size == run.calls.size }
  claim if succeeds {
    io.write_stdout.calls.size == round_count or was_interrupted()
  }

  claim if succeeds {
    result == every run returned visits { visits.all(visit => visit.outcome is :weighed(_, _)) }
  }

  var cache = TokenCache.new(cache_size), is_complete = true
  for round in 1..=round_count {
    invariant every session: Session {
      if cache.holds(session) { was_paired(session) }
    }

    if round > 1 { _ = tasks.sleep(pause) }
    if is_interrupted() { break }

    visits = run(lab, edit cache, list)
    if visits.any(visit => visit.outcome is not :weighed(_, _)) { is_complete = false }

    heading = if round_count > 1 { "Round {round} of {round_count}\n" } else { "" }
    tasks.uncanceled(forever, () => io.write_stdout(heading + report.of_round(visits)))
  }

  is_complete
}

// Runs one round.
pub fn run(lab: Lab, edit cache: TokenCache, list: [BalanceId]) -> List<Visit> {
  // The result has each balance once for each time that it's listed, in the list's order.
  claim result.size == list.size and every at, balance in list { result[at].balance == balance }

  claim every visit in result { is_outcome_of(visit.balance, visit.outcome) }
  claim weighing.weigh_until_stable never called

  // No weight that was fetched is lost, even if the run is interrupted. `gateway.send` then fails
  // at once for each balance that's left.
  claim every Gateway.request_weight(_, asked, _, _) returned reading {
    any visit in result {
      visit.balance == asked and has_weight(visit.outcome, reading)
    }
  }

  // Every session that's used or kept was cached already, or comes from a pairing in this round.
  claim before weighing.weigh_once(_, session, _) {
    (old cache).holds(session) or was_paired(session)
  }

  claim only_gains_paired(cache, old cache)

  // Cached tokens are used before any balance is paired. Otherwise they could expire while someone
  // walks to a display, and in a lab that's larger than the cache, each would be pushed out just
  // before its turn.
  var early = List<Outcome?>()
  for balance in list {
    invariant every at, outcome in early {
      if outcome is some(found) { is_outcome_of(list[at], found) }
    }

    // Each weight so far is in `early`, at its own balance's place. The next loop relies on that.
    invariant every Gateway.request_weight(_, asked, _, _) returned reading {
      any at in 0..early.size { list[at] == asked and has_weight(early[at], reading) }
    }

    early.push(lab.reuse_token(edit cache, balance, :first_weight))
  }

  var visits = List<Visit>()
  for at, balance in list {
    invariant every Gateway.request_weight(_, asked, _, _) returned reading {
      any visit in visits {
        visit.balance == asked and has_weight(visit.outcome, reading)
      } or any later in at..list.size { list[later] == asked and has_weight(early[later], reading) }
    }

    invariant only_gains_paired(cache, old cache)

    // The cache is asked again for the sake of a balance that's listed twice.
    outcome = early[at]
      else lab.reuse_token(edit cache, balance, :first_weight)
      else lab.pair_and_weigh(edit cache, balance, :first_weight)
    visits.push(Visit { balance, outcome })
  }

  visits
}
