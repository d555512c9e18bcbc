// What the technician reads after a round.
import ./busy { Busy }
import ./gateway { Weighing }
import ./lab { Access, Outcome }
import ./pairing { NotPaired }
import ./replies { Problem }
import ./rounds { Visit }
import ./weighing { NotWeighed }

// Has a line for each balance, and then the totals.
pub fn of_round(visits: [Visit]) -> Text {
  claim result.bytes.starts_with(visits.flat_map(visit => line_for(visit).bytes))

  var report = ""
  for visit in visits { report.add(line_for(visit)) }

  paired = visits.count(visit => visit.outcome is :weighed(:paired, _))
  reused = visits.count(visit => visit.outcome is :weighed(:reused, _))
  weighed = paired + reused
  report + "{weighed} weighed ({paired} paired, {reused} reused), {visits.size - weighed} failed\n"
}

fn line_for(visit: Visit) -> Text {
  claim result == "{visit.balance}: {describe(visit.outcome)}\n"

  "{visit.balance}: {describe(visit.outcome)}\n"
}

pub fn describe(outcome: Outcome) -> Text {
  // A failure can't be mistaken for a weight, and a weight has the balance's own digits.
  claim result.starts_with("FAILED") == (outcome is not :weighed(_, _))
  claim if outcome is :weighed(_, reading) {
    result.ends_with(
      if reading.stable { ", {reading.grams} g" } else { ", {reading.grams} g (unstable)" }
    )
  }

  match outcome {
    :weighed(access, reading) => "{access_text(access)}, {weight_text(reading)}"
    :not_weighed(_, :failed(:interrupted)) | :not_paired(NotPaired { problem: :interrupted, .. }) =>
      "FAILED: {problem_text(:interrupted)}"
    :not_weighed(access, failure) =>
      "FAILED to weigh ({access_text(access)}): {why_not_weighed(failure)}"
    :not_paired(failure) => "FAILED to pair at the {failure.step} step: {why_not_paired(failure)}"
  }
}

pub table access_text(access: Access) -> Str {
  :paired => "paired"
  :reused => "token reused"
}

fn weight_text(reading: Weighing) -> Text {
  if reading.stable { "{reading.grams} g" } else { "{reading.grams} g (unstable)" }
}

fn why_not_paired(failure: NotPaired) -> Text {
  match (failure.step, failure.problem) {
    (_, :too_slow) => "the deadline was missed, and no attempts are left"
    (:confirmation, :refused) => "it was declined on the display"
    (:code, :refused) => "the code was rejected"
    (_, problem) => problem_text(problem)
  }
}

fn why_not_weighed(failure: NotWeighed) -> Text {
  match failure {
    :token_ran_out => "the token came within the safety margin of its expiry"
    :unsettled => "the weight didn't settle"
    :failed(:refused) => "the token was rejected"
    :failed(problem) => problem_text(problem)
  }
}

fn problem_text(problem: Problem) -> Text {
  match problem {
    :too_slow => "the deadline was missed"
    :unknown_balance => "the gateway doesn't know this balance"
    :refused => "the gateway refused"
    :bad_status(status) | :busy(Busy { status, .. }) => "the gateway responded with status {status}"
    :bad_reply => "the gateway's reply couldn't be read"
    :not_reached(reason) => "the gateway couldn't be reached: {reason}"
    :connection_lost => "the connection to the gateway was lost"
    :interrupted => "the run was interrupted"
  }
}
