// A gateway that's busy, and says when to come back.
import system { unquoted_line }
import tasks
import web
import ./balances { BalanceId }
import ./interruption { is_interrupted, was_interrupted }
import ./timing { due_in, time_until }

const max_wait_seconds = 60

// The most times that one request is sent again.
pub type Retries = Int where it >= 0

pub data Busy { status: u16, wait: Wait }
pub type Wait = Duration where it >= 0s

// Returns none unless the response is a busy one.
pub fn Busy.of(response: web.Response) -> Busy? {
  claim if result is some(busy) {
    busy.status == response.status and busy.status is 429 | 503 and 0s <= busy.wait <= 60s
  }

  if response.status is not 429 | 503 { return none }

  // `Headers.all` would leave out a value that isn't UTF-8, and so miscount.
  fields = response.headers.raw().filter(((name, _)) => name.equals_no_case_ascii("retry-after"))
  [(_, value)] = fields else return none
  seconds = try value.parse_digits(10)
  if seconds > max_wait_seconds { return none }

  Busy { status: response.status, wait: Duration.from_seconds(seconds) }
}

// Waits for as long as the gateway asked. Returns false if the run is interrupted.
pub fn wait_out(balance: BalanceId, reply: Busy) -> Bool {
  claim result == not was_interrupted()
  claim if result {
    last due_in(reply.wait) returned end and last time_until(end) returned left and left <= 0s
  }

  claim never uses network

  if is_interrupted() { return false }

  Log.line("{unquoted_line(balance)}: the gateway is busy, so waiting {reply.wait.seconds()}s")
  end = due_in(reply.wait)
  while time_until(end) > 0s {
    _ = tasks.sleep(time_until(end))
    if is_interrupted() { return false }
  }

  not is_interrupted()
}
