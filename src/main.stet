// pair-balances [OPTIONS] LIST
//
// Pairs each balance in LIST through the gateway at GATEWAY_URL, and fetches a weighing from it.
// With --samples, LIST is a stream of requests, and each gets a stable weight and a record.
import cli
import client
import io
import web
import ./balances
import ./gateway { Gateway }
import ./interruption { PendingSignal }
import ./lab { Lab }
import ./options { Options }
import ./pairing { was_paired }
import ./rounds
import ./samples
import ./startup { Work, configured_gateway, open_work }
import ./token { Token }
import ./token_cache { TokenCache }
import ./weighing

fn main() -> u8 {
  options = cli.read<Options>("pair-balances") catch e { return cli.report(e) }

  // The list comes first, so that it can be checked without a gateway.
  var (work, gateway) = (open_work(options), configured_gateway(options.busy_retries)) catch e {
    return io.report(2, "pair-balances: {e.reason}")
  }

  lab = Lab { gateway, policy: options.policy(), weighing_deadline: options.weighing_deadline }

  // The report gives each failure, so the HTTP client needn't log them too.
  with Http = client.new_pool(quiet: true) {
    interruption.catch_signals(queued => {
      with PendingSignal = queued { carry_out(lab, edit work, options) }
    })
  }
}

// Returns the exit code.
fn carry_out(lab: Lab, edit work: Work, options: Options) -> u8 {
  // This is here to lead the proof of the rule that only --samples settles a weight.
  claim before weighing.weigh_until_stable(_, _, _, given) {
    old work is :requests(_) and given == options.settle_deadline
  }

  is_complete = match edit work {
    :list(list) => rounds.weigh_all(lab, list, options.cache_size, options.rounds, options.pause)
    :requests(requests) =>
      samples.answer_all(lab, edit requests, options.cache_size, options.settle_deadline)
  } catch failure {
    output: LogLine = if options.samples { "a record" } else { "the report" }
    return match failure {
      samples.InputLost(e) => io.report(2, "pair-balances: {e.cause}")
      io.Error(e) => io.report(3, "pair-balances: {output} was lost: {e}")
    }
  }

  if is_complete { 0 } else { 1 }
}

// ## The rules of the whole program
// Other modules claim what each of their functions does, and these rules say that nothing goes
// around those functions. Stet only takes such rules in main's own file.

// The steps of pairing are only taken by `attempt`, whose claims put them in order.
claim never uses Gateway.request_challenge except [pairing.attempt]
claim never uses Gateway.await_confirmation except [pairing.attempt]
claim never uses Gateway.exchange_code except [pairing.attempt]
claim never uses Gateway.request_token except [pairing.attempt]

// A token is only sent by `weighing.weigh_once`, whose claims check its age. `gateway.at` tries a
// made-up one, and sends nothing.
claim never uses Gateway.request_weight except [weighing.weigh_once]
claim never uses Token.as_bearer except [Gateway.request_weight, gateway.at]
claim never uses web.bearer_from_secret except [Token.as_bearer]

// Enough guesses would spell a token out, so only a weight is searched for one.
claim never uses Token.appears_in except [Gateway.request_weight]

// There's no other way to the gateway, so no request goes without a deadline.
claim never uses network except [gateway.send]

// Every request is for one of the five routes, so the rules above cover it. The other rule on
// `send` can't show that, since it lets any function call `post`.
claim never uses gateway.send except [
  Gateway.request_challenge,
  Gateway.await_confirmation,
  Gateway.exchange_code,
  Gateway.request_token,
  Gateway.request_weight,
]

// Every request goes through `post` or `weigh_with_retries`, whose claims cover a busy reply. The
// other rule on `send` can't show that, since it lets a step go around `post`.
claim never uses gateway.send except [Gateway.post, Gateway.request_weight]
claim never uses weighing.weigh_once except [weighing.weigh_with_retries]

// No request shares a connection, so nothing that follows one reply can reach a later request.
claim before web.Client.send(client, _, _) { client.network?.reuse is some(:never) }

// Cached or new, a session is exactly one that `attempt` returned earlier in this run.
claim before weighing.weigh_once(_, session, _) { was_paired(session) }

// The deadlines, the margin and the limits that the other claims speak of are the technician's.
claim before pairing.attempt(_, _, policy) {
  any cli.read<Options> returned options {
    policy.deadlines.challenge == options.challenge_deadline
      and policy.deadlines.confirmation == options.confirmation_deadline
      and policy.deadlines.code == options.code_deadline
      and policy.deadlines.token == options.token_deadline
      and policy.max_attempts == options.attempts
      and policy.safety_margin == options.margin
  }
}

claim before weighing.weigh_once(_, _, deadline) {
  any cli.read<Options> returned options { deadline == options.weighing_deadline }
}

claim before Gateway.post(gateway) {
  any cli.read<Options> returned options { gateway.busy_retries == options.busy_retries }
}

claim before weighing.weigh_with_retries(gateway) {
  any cli.read<Options> returned options { gateway.busy_retries == options.busy_retries }
}

claim before TokenCache.new(capacity) {
  TokenCache.new never called
    and any cli.read<Options> returned options { capacity == options.cache_size }
}

claim before rounds.weigh_all(_, _, _, round_count) {
  any cli.read<Options> returned options { round_count == options.rounds }
}

// Only --samples settles a weight. Claims in `open_work` and `carry_out` lead the prover to this.
claim before weighing.weigh_until_stable(_, _, _, settle_deadline) {
  any cli.read<Options> returned options {
    options.samples and settle_deadline == options.settle_deadline
  }
}

// The list that's weighed is the one that was read.
claim before rounds.run(_, _, list) { balances.parse_list returned list }
