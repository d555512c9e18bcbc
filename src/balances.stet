// The names of balances, and the list of them that a technician writes.
import unicode
import web

pub const byte_order_mark = "\u{feff}"

// A name is printed in the report, and is one segment of a path at the gateway.
pub type BalanceId = Text where is_balance_id(it)

// `object_path` refuses what the HTTP client won't send, such as a name that could be read as "..".
fn is_balance_id(name: Str) -> Bool {
  web.object_path("/", name) is not none
    and not name.chars.any(c => c is '/' | '\\' or c.is_unsafe_to_print())
}

pub fn is_blank_or_comment(trimmed: Str) -> Bool { trimmed.is_empty() or trimmed.starts_with("#") }

pub data BadName { line_number: Int }

// Reads one name from each line, apart from blank lines and comments.
pub fn parse_list(text: Str) -> List<BalanceId> {
  var balances = List<BalanceId>()
  for index, line in text.lines() {
    // Where lists have been joined, a mark begins the next, even if the last line had no break.
    for piece in line.split_text(byte_order_mark) {
      name = unicode.trim(piece)
      if is_blank_or_comment(name) { continue }
      balances.push(BalanceId.of(name) else fail BadName { line_number: index + 1 })
    }
  }

  balances
}
