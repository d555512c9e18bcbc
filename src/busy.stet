// A gateway that's busy, and says when to come back.
import web

const max_wait_seconds = 60

pub data Busy { status: u16, wait: Duration }

// Returns none unless the response is a busy one.
pub fn Busy.of(response: web.Response) -> Busy? {
  claim if result is some(busy) {
    busy.status == response.status and busy.status is 429 | 503 and 0s <= busy.wait <= 60s
  }

  if response.status is not 429 | 503 { return none }

  // `Headers.all` would leave out a value that isn't UTF-8, and so miscount.
  fields = response.headers.raw().filter(((name, _)) => name.equals_no_case_ascii("retry-after"))
  [(_, value)] = fields else return none
  seconds = try value.parse_digits(10)
  if seconds > max_wait_seconds { return none }

  Busy { status: response.status, wait: Duration.from_seconds(seconds) }
}
