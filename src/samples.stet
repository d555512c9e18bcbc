// Answers requests for samples, one at a time, and prints the record of each.
import io
import tasks
import web
import ./balances { BalanceId }
import ./gateway { Gateway }
import ./interruption { is_interrupted, was_interrupted }
import ./lab { Lab, Mode, Outcome, has_weight, is_outcome_of, only_gains_paired }
import ./pairing { Session, was_paired }
import ./records
import ./requests { Request, Requests }
import ./token_cache { Capacity, TokenCache }
import ./weighing

pub data InputLost { cause: io.Error }

// Returns whether every request got a weight.
pub fn answer_all(
  lab: Lab,
  edit requests: Requests,
  cache_size: Capacity,
  settle_deadline: Duration,
) -> Bool {
  // After the header, each request gets one record, which is written before the next is taken.
  claim before next_request { print.calls.size == next_request.calls.size + 1 }
  claim before print(text) {
    print.calls.size == next_request.calls.size
      and if print called { is_record_of_latest(text) } else { text == records.header }
  }

  claim if succeeds {
    last next_request returned none and print.calls.size == next_request.calls.size
  }

  claim after next_request returned some(_) { print called }
  claim never uses Stdout except [print, web.Http]

  // A record's outcome is from a weighing that began after its request was read.
  claim before print {
    after next_request returned some(:sample(_)) { weigh_sample called }
  }

  // A balance is only weighed for the request that was just read, and not once a record is lost.
  claim before weigh_sample(_, _, balance, _) {
    last next_request returned some(:sample(sample))
      and balance == sample.balance
      and print.calls.size == next_request.calls.size
      and print never failed
  }

  claim if succeeds {
    result
      == (next_request never returned some(:bad(_))
        and every weigh_sample returned outcome { outcome is :weighed(_, _) })
  }

  print(records.header)
  var cache = TokenCache.new(cache_size), is_complete = true
  while next_request(edit requests) is some(request) {
    invariant every session: Session {
      if cache.holds(session) { was_paired(session) }
    }

    match request {
      :sample(sample) => {
        outcome = weigh_sample(lab, edit cache, sample.balance, settle_deadline)
        if outcome is not :weighed(_, _) { is_complete = false }
        print(records.of_sample(sample, outcome, Clock.now()))
      }
      :bad(line_number) => {
        is_complete = false
        print(records.of_bad_request(line_number))
      }
    }
  }

  is_complete
}

// Returns none at the end of the input, or once the run is interrupted.
fn next_request(edit requests: Requests) -> Request? {
  // Only an interruption leaves a request that was read unanswered, and none starts after it.
  claim Requests.next.calls.size == 1
  claim after Requests.next returned _ { is_interrupted called }
  claim if succeeds {
    if was_interrupted() { result is none } else { last Requests.next returned result }
  }

  request = requests.next() catch cause {
    if is_interrupted() { return none }
    fail InputLost { cause }
  }

  if is_interrupted() { none } else { request }
}

pub fn weigh_sample(
  lab: Lab,
  edit cache: TokenCache,
  balance: BalanceId,
  settle_deadline: Duration,
) -> Outcome {
  // A weight is a stable one that this balance gave during this call, and no stable one is lost.
  claim is_outcome_of(balance, result)
  claim if result is :weighed(_, reading) { reading.stable }
  claim every Gateway.request_weight(_, asked, _, _) returned reading {
    asked == balance and (not reading.stable or has_weight(result, reading))
  }

  claim before weighing.weigh_once(_, session, _) {
    (old cache).holds(session) or was_paired(session)
  }

  claim only_gains_paired(cache, old cache)

  // Nobody is sent to the display a second time, once a pairing has ended.
  claim pairing.pair.calls.size <= 1

  mode = Mode.stable_weight(settle_deadline)
  lab.reuse_token(edit cache, balance, mode) else lab.pair_and_weigh(edit cache, balance, mode)
}

// An interruption doesn't cut a record off.
fn print(text: Str) {
  claim if succeeds { io.printed() == text.bytes }

  tasks.uncanceled(forever, () => io.write_stdout(text))
}

spec fn is_record_of_latest(text: Str) -> Bool {
  last next_request returned some(request) and match request {
    :sample(sample) => last weigh_sample(_, _, sample.balance, _) returned outcome
      and last records.of_sample(sample, outcome, _) returned made
      and made == text
    :bad(line_number) => text == records.of_bad_request(line_number)
  }
}
