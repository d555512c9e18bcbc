// The CSV that's printed for samples. Each request has one record.
import csv
import time
import ./lab { Outcome }
import ./report { access_text, describe }
import ./requests { Sample }

pub const header = "time,balance,sample,grams,result\n"

// `ended` is when the request got its weight or failed.
pub fn of_sample(sample: Sample, outcome: Outcome, ended: Moment) -> Text {
  // A failure can't be mistaken for a weight, and a weight has the balance's own digits.
  claim last record returned result
  claim before record(moment, balance, label, grams, verdict) {
    balance == sample.balance
      and label == sample.label
      and verdict.starts_with("FAILED") == (outcome is not :weighed(_, _))
      and if outcome is :weighed(_, reading) {
        grams == reading.grams
      } else {
        moment == "" and grams == ""
      }
  }

  match outcome {
    :weighed(access, reading) =>
      record(to_the_second(ended), sample.balance, sample.label, reading.grams, access_text(access))
    else => record("", sample.balance, sample.label, "", describe(outcome))
  }
}

pub fn of_bad_request(line_number: Int) -> Text {
  record("", "", "", "", "FAILED: line {line_number} isn't a request")
}

fn to_the_second(moment: Moment) -> Text {
  time.Timestamp.of(moment.round_down(1s)).format_fixed(0)
}

fn record(moment: Str, balance: Str, label: Str, grams: Str, verdict: Str) -> Text {
  var line = ""
  csv.add_exact_row(edit line, [moment, balance, label, grams, verdict], ',', line_ending: :lf)
  line
}
