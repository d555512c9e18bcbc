// Requests to weigh a sample, which are read one at a time as they arrive.
import unicode
import ./balances { BalanceId, byte_order_mark, is_blank_or_comment }
import ./input { Input }

pub type Label = Text where not it.is_empty() and not it.has_controls()

pub data Sample { balance: BalanceId, label: Label }
pub type Request = sample(Sample) | bad(line_number: Int)

pub type Requests { input: Input, line_number: Int = 1 }

// Reads standard input if there's no path.
pub fn Requests.open(path: Path?) -> Requests { Requests { input: Input.open(path) } }

// Skips blank lines and comments. Returns none at the end of the input.
pub fn Requests.next(edit self) -> Request? {
  loop {
    line_number = @line_number
    bytes = try @read_line()
    line = unicode.trim(bytes.utf8() else return :bad(line_number))
    if is_blank_or_comment(line) { continue }
    return :sample(parse_sample(line) else return :bad(line_number))
  }
}

// As in a list, a byte-order mark ends a line too, but doesn't count toward the line numbers.
fn Requests.read_line(edit self) -> List<u8>? {
  var size = 0
  while @input.fill(size + 1) > size {
    size += 1
    seen = @input.buffered()[..size]
    if seen.ends_with(byte_order_mark) { break }
    if seen.ends_with("\n") {
      @line_number += 1
      break
    }
  }

  if size == 0 { return none }
  seen = @input.buffered()[..size]
  line = copy seen.strip_suffix(byte_order_mark) else seen
  @input.skip(size)
  line
}

fn parse_sample(line: Str) -> Sample? {
  (name, label) = line.cut('\t')
  Sample {
    balance: try BalanceId.of(unicode.trim(name)),
    label: try Label.of(unicode.trim(try label)),
  }
}
