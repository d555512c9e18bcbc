// The names of balances, and the list of them that a technician writes.
import web
import ./lines { LineCounter }

// A name is printed in the report, and is one segment of a path at the gateway.
pub type BalanceId = Text where is_balance_id(it)

// `object_path` refuses what the HTTP client won't send, such as a name that could be read as "..".
fn is_balance_id(name: Str) -> Bool {
  web.object_path("/", name) is not none
    and not name.chars.any(c => c is '/' | '\\' or c.is_unsafe_to_print())
}

pub data BadName { line_number: Int }

// Reads one name from each line, apart from blank lines and comments.
pub fn parse_list(text: Str) -> List<BalanceId> {
  var balances = List<BalanceId>(), counter = LineCounter.new(), rest = text
  while not rest.is_empty() {
    line = rest[..lines.first_size(rest) else rest.size]
    rest = rest[line.size..]
    line_number = counter.count(line)
    name = lines.content(line) else continue
    balances.push(BalanceId.of(name) else fail BadName { line_number })
  }

  balances
}
