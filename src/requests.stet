// Requests to weigh a sample, which are read one at a time as they arrive.
import unicode
import ./balances { BalanceId }
import ./input { Input }
import ./lines { LineCounter }

pub type Label = Text where not it.is_empty() and not it.has_controls()

pub data Sample { balance: BalanceId, label: Label }
pub type Request = sample(Sample) | bad(line_number: Int)

pub type Requests { input: Input, counter: LineCounter = LineCounter.new() }

// Reads standard input if there's no path.
pub fn Requests.open(path: Path?) -> Requests { Requests { input: Input.open(path) } }

// Skips blank lines and comments. Returns none at the end of the input.
pub fn Requests.next(edit self) -> Request? {
  loop {
    size = try @await_line()
    line = @input.buffered()[..size]
    request = parse_request(line, @counter.count(line))
    @input.skip(size)
    if request is not none { return request }
  }
}

// Waits until the next line has arrived, and returns its size. Returns none at the end of the
// input.
fn Requests.await_line(edit self) -> Size? {
  var searched = 0
  while @input.fill(searched + 1) > searched {
    if lines.first_size(@input.buffered(), searched) is some(size) { return size }
    searched = @input.buffered().size
  }

  if searched == 0 { none } else { searched }
}

// Returns none for a blank line or a comment.
fn parse_request(line: [u8], line_number: Int) -> Request? {
  text = try lines.content(line.utf8() else return :bad(line_number))
  :sample(parse_sample(text) else return :bad(line_number))
}

fn parse_sample(line: Str) -> Sample? {
  (name, label) = line.cut('\t')
  Sample {
    balance: try BalanceId.of(unicode.trim(name)),
    label: try Label.of(unicode.trim(try label)),
  }
}
