// The command line. The comments on `Options` are printed by --help.
import cli
import ./busy { Retries }
import ./pairing { Attempts, Deadlines, Policy }
import ./rounds { RoundCount }
import ./token_cache { Capacity }

// Pairs lab balances through the gateway at GATEWAY_URL, and fetches a weighing from each.
pub data Options {
  list: cli.FileOrDash,                   // the balances' names, one on each line
  samples: Bool,                          // LIST has requests, NAME<tab>LABEL, to answer in CSV
  rounds: RoundCount = 1,                 // how many times to weigh the list
  pause: Span = 60s,                      // the wait between rounds
  attempts: Attempts = 3,                 // how many times a pairing may start
  busy_retries: Retries = 3,              // how many times to resend a request to a busy gateway
  margin: Span = 10s,                     // stop using a token this long before it expires
  cache_size: Capacity = 256,             // the most tokens to keep
  challenge_deadline: Deadline = 5s,      // for the gateway to give a challenge
  confirmation_deadline: Deadline = 60s,  // for the balance to confirm it on its display
  code_deadline: Deadline = 10s,          // for the exchange of codes
  token_deadline: Deadline = 5s,          // for the gateway to give a token
  weighing_deadline: Deadline = 10s,      // for a weighing
  settle_deadline: Deadline = 10s,        // for a sample's weight to become stable
} where not (samples and rounds > 1), "--samples can't be used with --rounds"

pub Options is cli.Cli { list as "LIST" }

type Span = Duration where it >= 0s, "can't be negative"
type Deadline = Duration where it > 0s, "must be more than 0s"

pub fn Options.policy(self) -> Policy {
  deadlines = Deadlines {
    challenge: @challenge_deadline,
    confirmation: @confirmation_deadline,
    code: @code_deadline,
    token: @token_deadline,
  }

  Policy { deadlines, max_attempts: @attempts, safety_margin: @margin }
}
