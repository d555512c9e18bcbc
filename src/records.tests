import ./gateway { Weighing }
import ./pairing { NotPaired }
import ./requests { Label }

const weighed: Outcome = :weighed(:reused, Weighing { grams: "-0.5000", stable: true })

fn at(text: Str) -> Moment { time.parse(text) else panic("that isn't a time") }

test "a weight has its time in UTC, without the fraction of a second" {
  ended = at(each("2027-01-07T09:30:05Z", "2027-01-07T10:30:05.999+01:00"))
  expect of_sample(Sample { balance: "A", label: "S-1" }, weighed, ended)
    == "2027-01-07T09:30:05Z,A,S-1,-0.5000,token reused\n"
}

test "a failure has the report's reason, and no time or grams" {
  outcome: Outcome = :not_paired(NotPaired { step: :code, problem: :too_slow })
  expect of_sample(Sample { balance: "A", label: "S-1" }, outcome, Moment.epoch())
    == `,A,S-1,,"FAILED to pair at the code step: the deadline was missed, and no attempts are left"`
      + "\n"
  expect of_bad_request(1234) == ",,,,FAILED: line 1234 isn't a request\n"
}

test "only a field with a comma or a double quote is quoted" {
  (text, field) = each(
    ("a,b", `"a,b"`),
    (`5" dish`, `"5"" dish"`),
    ("a b;c'", "a b;c'"),
    ("=1+1", "=1+1"),
    ("# é", "# é"),
  )
  expect of_sample(Sample { balance: text, label: text }, weighed, Moment.epoch())
    == "1970-01-01T00:00:00Z,{field},{field},-0.5000,token reused\n"
}

test "a label is read back from its record, which is one line" (text: Text) {
  label = Label.of(text) else return
  line = of_sample(Sample { balance: "A", label }, weighed, Moment.epoch())
  expect line.count("\n") == 1
  expect csv.rows(line, ',') == [["1970-01-01T00:00:00Z", "A", text, "-0.5000", "token reused"]]
}
