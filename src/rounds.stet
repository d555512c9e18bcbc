// A round fetches one weighing from each balance on a list, and pairs those that need it.
import ./balances { BalanceId }
import ./gateway { Gateway }
import ./lab { Lab, Outcome, has_weight, is_outcome_of, only_gains_paired }
import ./pairing { was_paired }
import ./token_cache { TokenCache }
import ./weighing

pub data Visit { balance: BalanceId, outcome: Outcome }

pub fn run(lab: Lab, edit cache: TokenCache, list: [BalanceId]) -> List<Visit> {
  // The result has each balance once for each time that it's listed, in the list's order.
  claim result.size == list.size and every at, balance in list { result[at].balance == balance }

  claim every visit in result { is_outcome_of(visit.balance, visit.outcome) }
  claim weighing.weigh_until_stable never called

  // No weight that was fetched is lost, even if the run is interrupted. `gateway.send` then fails
  // at once for each balance that's left.
  claim every Gateway.request_weight(_, asked, _, _) returned reading {
    any visit in result {
      visit.balance == asked and has_weight(visit.outcome, reading)
    }
  }

  // Every session that's used or kept was cached already, or comes from a pairing in this round.
  claim before weighing.weigh_once(_, session, _) {
    (old cache).holds(session) or was_paired(session)
  }

  claim only_gains_paired(cache, old cache)

  // Cached tokens are used before any balance is paired. Otherwise they could expire while someone
  // walks to a display, and in a lab that's larger than the cache, each would be pushed out just
  // before its turn.
  var early = List<Outcome?>()
  for balance in list {
    invariant every at, outcome in early {
      if outcome is some(found) { is_outcome_of(list[at], found) }
    }

    // Each weight so far is in `early`, at its own balance's place. The next loop relies on that.
    invariant every Gateway.request_weight(_, asked, _, _) returned reading {
      any at in 0..early.size { list[at] == asked and has_weight(early[at], reading) }
    }

    early.push(lab.reuse_token(edit cache, balance, :first_weight))
  }

  var visits = List<Visit>()
  for at, balance in list {
    invariant every Gateway.request_weight(_, asked, _, _) returned reading {
      any visit in visits {
        visit.balance == asked and has_weight(visit.outcome, reading)
      } or any later in at..list.size { list[later] == asked and has_weight(early[later], reading) }
    }

    invariant only_gains_paired(cache, old cache)

    // The cache is asked again for the sake of a balance that's listed twice.
    outcome = early[at]
      else lab.reuse_token(edit cache, balance, :first_weight)
      else lab.pair_and_weigh(edit cache, balance, :first_weight)
    visits.push(Visit { balance, outcome })
  }

  visits
}
