// What has to be in order before anything is sent: LIST and GATEWAY_URL.
import cli
import error
import settings
import ./balances { BalanceId }
import ./busy { Retries }
import ./gateway { Gateway }
import ./input { Input }
import ./options { Options }
import ./requests { Requests }

pub data CannotStart { reason: LogLine }

pub fn configured_gateway(busy_retries: Retries) -> Gateway {
  setting = settings.url("GATEWAY_URL") catch e { fail CannotStart { reason: "{e}" } }
  url = setting else fail CannotStart { reason: "GATEWAY_URL isn't set" }
  gateway.at(url, busy_retries) catch failure {
    reason: LogLine = match failure {
      gateway.Unencrypted(_) => "GATEWAY_URL has to be https, unless the gateway is on this machine"
      error.Error(e) => "can't use GATEWAY_URL: {e}"
    }

    fail CannotStart { reason }
  }
}

fn read_list(file: cli.FileOrDash) -> List<BalanceId> {
  bytes = Input.open(file.path()).read_all() catch e { fail CannotStart { reason: "{e}" } }
  text = bytes.utf8() else fail CannotStart { reason: "the list isn't UTF-8" }
  list = balances.parse_list(text) catch e {
    fail CannotStart { reason: "line {e.line_number} of the list isn't a balance's name" }
  }

  if list.is_empty() { fail CannotStart { reason: "the list names no balances" } }

  list
}

// What LIST holds.
pub type Work = list(List<BalanceId>) | requests(Requests)

pub fn open_work(options: Options) -> Work {
  // This is here to lead the proof of the rule that only --samples settles a weight.
  claim if succeeds { (result is :requests(_)) == options.samples }

  if not options.samples { return :list(read_list(options.list)) }
  :requests(Requests.open(options.list.path()) catch e { fail CannotStart { reason: "{e}" } })
}
