// These tests run the real main against a fake gateway, on a simulated machine.
import time
import unix
import server/scenarios {
  CommandResult, HostProcess, Peers, becomes_true, main_host, peer_address, run_command,
  start_command, write_file,
}
import ./fake_lab { FakeLab, Quirk, steps_of, wobble }

with scenarios, Peers = FakeLab {}

fn with_tool(scene: fn()) {
  scenarios.run(
    main,
    autostart: false,
    settings: ["GATEWAY_URL={peer_address("gateway")}"],
    files: [("one", "B-1\n"), ("three", "B-1\nB-2\nB-3\n")],
    scene,
  )
}

// ## Refusals at start-up

// Runs a command that has to exit with 2 before it prints or sends anything, and returns its one
// message. LIST in `arguments` stands for `list`, which is tried as a file and as standard input.
fn refusal(arguments: Str, list: Str = "B-1\n") -> Text {
  source = each("list.txt", "-")
  var message = ""
  with_tool(() => {
    write_file("list.txt", list)
    write_file("batches/tuesday.txt", "B-1\tS-1\n")
    run = run_command(arguments.replace("LIST", source), input: list)
    expect run.exit_code == 2 and run.stdout == "" and Peers.arrivals.is_empty()
    message = run.stderr.trim_prefix("pair-balances: ").trim_suffix("\n")
    expect run.stderr == "pair-balances: {message}\n"
  })

  message
}

test refusal {
  // The options are checked first.
  "LIST --margin=-1s"                                => "--margin has to be a length of time, such as 250ms, 30s or 1h30m (see --help)"
  "LIST --code-deadline 0s"                          => "--code-deadline: must be more than 0s (see --help)"
  "LIST --attempts 0"                                => "--attempts must be at least 1 (see --help)"
  "LIST --cache-size 0"                              => "--cache-size must be at least 1 (see --help)"
  "GATEWAY_URL= --cache-size 0 missing.txt"          => "--cache-size must be at least 1 (see --help)"
  "GATEWAY_URL= --busy-retries -1 LIST"              => "--busy-retries must be at least 0 (see --help)"
  "GATEWAY_URL= --busy-retries 2s LIST"              => "--busy-retries has to be an integer (see --help)"
  "GATEWAY_URL= --samples --rounds 2 missing.txt"    => "--samples can't be used with --rounds (see --help)"
  "GATEWAY_URL= --samples --settle-deadline 0s LIST", "B-1\tS-1\n" => "--settle-deadline: must be more than 0s (see --help)"

  // Then LIST has to open, and a list has to have names that can be sent.
  "missing.txt"                                      => `"missing.txt": no such file or folder`
  "GATEWAY_URL= --samples missing.txt"               => `"missing.txt": no such file or folder`
  "GATEWAY_URL= --samples ."                         => `".": it's a folder`
  "GATEWAY_URL= --samples batches"                   => `"batches": it's a folder`
  "LIST", "# none\n"                                 => "the list names no balances"
  "LIST", "B-1\n../B-2\n"                            => "line 2 of the list isn't a balance's name"
  "LIST", "B-1\n..?\n"                               => "line 2 of the list isn't a balance's name"
  "GATEWAY_URL= LIST", "#1\n\n# Room 2\rB-1\rB-2\r"  => "the list names no balances"
  "GATEWAY_URL= LIST", "\u{feff}B-1\r\n\u{feff}# Room 2\r\nB-2\u{a0}\u{feff}a/b\r\n" => "line 3 of the list isn't a balance's name"
  "GATEWAY_URL=gateway LIST", "%2e%2e\n"             => "line 1 of the list isn't a balance's name"
  "GATEWAY_URL= LIST", "B-1\n%2e%2e\nB-2\n"          => "line 2 of the list isn't a balance's name"
  "GATEWAY_URL= LIST", "# Room 2\n\nB-1\n  ..;x  \n" => "line 4 of the list isn't a balance's name"
  "GATEWAY_URL= LIST", "50%\na;b\n%252e\n..?\n"      => "line 3 of the list isn't a balance's name"
  "GATEWAY_URL= --settle-deadline 5s LIST", "B-1\nB-2\tS-1\n" => "line 2 of the list isn't a balance's name"

  // GATEWAY_URL comes last, so a complaint about it shows that the rest was accepted.
  "GATEWAY_URL=gateway LIST"                         => "GATEWAY_URL has to be an http:// or https:// address in ASCII, with no spaces (write %20), user name, fragment or port 0"
  "GATEWAY_URL=http://gateway.example LIST"          => "GATEWAY_URL has to be https, unless the gateway is on this machine"
  "GATEWAY_URL= LIST"                                => "GATEWAY_URL isn't set"
  "GATEWAY_URL= LIST", "50%\na;b\nB.1\nRoom 2\n# %2e%2e\n" => "GATEWAY_URL isn't set"
  "GATEWAY_URL= --margin 0s --pause 0s --rounds 2 LIST", "# Room 1\u{feff}B-1" => "GATEWAY_URL isn't set"
  "GATEWAY_URL= --confirmation-deadline 150ms LIST"  => "GATEWAY_URL isn't set"
  "GATEWAY_URL= --busy-retries 0 LIST", "B-1\nB-2\n" => "GATEWAY_URL isn't set"
  "GATEWAY_URL= --samples --busy-retries 5 LIST", "B-1\tS-1\n" => "GATEWAY_URL isn't set"

  // The lines of samples aren't checked at start-up.
  "GATEWAY_URL= --samples LIST", "%2e%2e\tS-1\nB-1\tS-2\n" => "GATEWAY_URL isn't set"
  "GATEWAY_URL= --samples LIST", "# Tuesday\nB-1\tS-1\nB-1\n%2e%2e\tS-2\nB-2\tS-3" => "GATEWAY_URL isn't set"
}

test "a list that isn't UTF-8 is refused as a whole, even after a bad name" {
  start = each("B-1\n", "a/b\n", "B-1\n# caf")
  with_tool(() => {
    write_file("list.txt", concat([start, [0xe9]]))
    expect run_command("list.txt")
      == CommandResult { exit_code: 2, stderr: "pair-balances: the list isn't UTF-8\n" }
  })
}

// ## Rounds

test "it reports which balances paired, which failed, and why" {
  Peers.quirks["B-2 code"] = [:late(11s), :status(403)]
  with_tool(() => {
    expect run_command("-", input: "B-1\nB-2\nB-1\n") == CommandResult {
      exit_code: 1,
      stdout: """
        B-1: paired, 1.50 g
        B-2: FAILED to pair at the code step: the code was rejected
        B-1: token reused, 1.50 g
        2 weighed (1 paired, 1 reused), 1 failed

        """,
      stderr: """
        B-1: confirm the pairing on its display within 60s
        B-2: confirm the pairing on its display within 60s
        B-2: the code step missed its deadline, so pairing starts again
        B-2: confirm the pairing on its display within 60s

        """,
    }
  })
}

test "later rounds reuse a token until it's within the margin" {
  with_tool(() => {
    run = run_command("one --rounds 3 --pause 445s")
    expect run.exit_code == 0
    expect run.stdout == """
      Round 1 of 3
      B-1: paired, 1.50 g
      1 weighed (1 paired, 0 reused), 0 failed
      Round 2 of 3
      B-1: token reused, 1.50 g
      1 weighed (0 paired, 1 reused), 0 failed
      Round 3 of 3
      B-1: paired, 1.50 g
      1 weighed (1 paired, 0 reused), 0 failed

      """
  })
}

test "a balance that failed is tried in the next round, and the exit code remembers it" {
  Peers.quirks["B-1 confirmation"] = [:status(403)]
  with_tool(() => {
    run = run_command("one --rounds 2")
    expect run.exit_code == 1 and run.stdout.ends_with("(1 paired, 0 reused), 0 failed\n")
  })
}

test "no more tokens are reused than the cache holds" {
  with_tool(() => {
    run = run_command("three --rounds 3 --cache-size 2")
    expect run.stdout.count("3 weighed (1 paired, 2 reused), 0 failed") == 2
  })
}

test "without --samples, an unstable weight is reported at once" {
  Peers.quirks["B-1 weighing"] = [wobble]
  with_tool(() => {
    run = run_command("--settle-deadline 5s one")
    expect run.exit_code == 0 and run.stdout.starts_with("B-1: paired, 9.99 g (unstable)\n")
  })
}

test "each failure has its reason, and never shows the token that the gateway quotes" {
  (route, quirk, line) = each(
    (
      "challenge",
      Quirk.status(404),
      "pair at the challenge step: the gateway doesn't know this balance",
    ),
    (
      "confirmation",
      Quirk.status(403),
      "pair at the confirmation step: it was declined on the display",
    ),
    (
      "code",
      Quirk.late(1h),
      "pair at the code step: the deadline was missed, and no attempts are left",
    ),
    ("token", Quirk.status(403), "pair at the token step: the gateway refused"),
    ("token", Quirk.garbled, "pair at the token step: the gateway's reply couldn't be read"),
    ("token", Quirk.hang_up, "pair at the token step: the connection to the gateway was lost"),
    ("weighing", Quirk.status(401), "weigh (paired): the token was rejected"),
    ("weighing", Quirk.status(500), "weigh (paired): the gateway responded with status 500"),
    ("weighing", Quirk.status(200), "weigh (paired): the gateway's reply couldn't be read"),
    ("weighing", Quirk.late(1h), "weigh (paired): the deadline was missed"),
  )
  Peers.quirks["B-1 {route}"] = [quirk]
  with_tool(() => {
    run = run_command("one --attempts 1")
    expect run.stdout == "B-1: FAILED to {line}\n0 weighed (0 paired, 0 reused), 1 failed\n"
    expect run.exit_code == 1 and not run.stderr.contains("s3cret")
  })
}

test "a 2xx that doesn't mean done fails its balance" {
  Peers.quirks["A confirmation"] = [:served_as(204)]
  Peers.quirks["B token"] = [:served_as(202)]
  Peers.quirks["C weighing"] = [:served_as(206)]
  with_tool(() => {
    run = run_command("-", input: "A\nB\nC\n")
    expect run.stdout == """
      A: FAILED to pair at the confirmation step: the gateway responded with status 204
      B: FAILED to pair at the token step: the gateway responded with status 202
      C: FAILED to weigh (paired): the gateway responded with status 206
      0 weighed (0 paired, 0 reused), 3 failed

      """
    expect run.exit_code == 1
    expect Peers.heard() == steps_of("A", 2) + steps_of("B") + steps_of("C") + ["C weighing"]
  })
}

test "a weight that contains its token isn't printed" {
  Peers.next_token = "8675309"
  Peers.quirks["B weighing"] = [:shows("8675309"), :shows("-18675309.50"), :shows("12.3450")]
  with_tool(() => {
    run = run_command("-", input: "B\nB\nB\n")
    expect run.stdout == """
      B: FAILED to weigh (paired): the gateway's reply couldn't be read
      B: FAILED to weigh (token reused): the gateway's reply couldn't be read
      B: token reused, 12.3450 g
      1 weighed (0 paired, 1 reused), 2 failed

      """
    expect run.exit_code == 1 and not run.stderr.contains("8675309")
  })
}

test "a report that can't be written exits with 3" {
  with_tool(() => {
    process = start_command("one")
    process.close_output()
    expect process.wait_for_exit(1m) == 3
  })
}

// ## Deadlines and the margin

test "each deadline option shortens its own step, and no other" {
  routes: [Str] = ["challenge", "confirmation", "code", "token", "weighing"]
  slow = each(routes)
  shortened = each(routes)
  Peers.quirks["B-1 {slow}"] = [:late(2s)]
  with_tool(() => {
    run = run_command("one --attempts 1 --{shortened}-deadline 1s")
    expect run.exit_code == if slow == shortened { 1 } else { 0 }
  })
}

test "a confirmation that's made 400ms before its deadline pairs the first time" {
  Peers.confirm_after["B-1"] = 1600ms
  with_tool(() => {
    expect run_command("one --confirmation-deadline 2s").exit_code == 0
    expect Peers.count_of("B-1 challenge") == 1
  })
}

test "there's one last poll 200ms before the confirmation's deadline" {
  Peers.grams["A"] = "12.3450"
  Peers.confirm_after = Map.of_pairs([("A", 1100ms), ("B", 1h)])
  with_tool(() => {
    run = run_command("--confirmation-deadline 1400ms --attempts 1 -", input: "A\nB\n")
    expect run.exit_code == 1
    expect run.stdout == """
      A: paired, 12.3450 g
      B: FAILED to pair at the confirmation step: the deadline was missed, and no attempts are left
      1 weighed (1 paired, 0 reused), 1 failed

      """
    for balance in ["A", "B"] {
      start = Peers.times_of("{balance} challenge")[0]
      tenths = Peers.times_of("{balance} confirmation").map(poll => (poll - start).ms() / 100)
      expect tenths == [0, 5, 10, 12]
    }
  })
}

test "a confirmation's deadline may be shorter than the time for a last poll" {
  Peers.confirm_after["B-1"] = 1h
  with_tool(() => {
    expect run_command("--confirmation-deadline 150ms --attempts 1 one").exit_code == 1
    expect Peers.heard() == steps_of("B-1", 2)
  })
}

test "a margin as long as the lifetime leaves no time to send the token" {
  with_tool(() => {
    expect run_command("one --margin 15m").stdout.lines()[0]
      == "B-1: FAILED to weigh (paired): the token came within the safety margin of its expiry"
    expect Peers.heard() == steps_of("B-1")
  })
}

test "the longest lifetime and deadlines don't overflow" {
  Peers.lifetime_seconds = Int.max_value()
  with_tool(() => {
    ages = "300000000h"
    run = run_command("one --rounds 2 --confirmation-deadline {ages} --weighing-deadline {ages}")
    expect run.exit_code == 0 and run.stdout.contains("B-1: token reused")
  })
}

// ## Samples

const header = "time,balance,sample,grams,result\n"

// Puts TIME in place of each time, which has to be a whole second in UTC.
fn without_times(records: Str) -> Text {
  var text = ""
  for line in records.split('\n') {
    (first, _) = line.cut(',')
    is_time = first.size == 20 and first.ends_with("Z") and time.parse(first) is not none
    text.add(if is_time { "TIME{line.trim_prefix(first)}\n" } else { "{line}\n" })
  }

  copy text.trim_suffix("\n")
}

test "each request is answered before the next is sent, and a balance is only paired once" {
  Peers.grams["B"] = "12.3450"
  Peers.quirks["A weighing"] = [
    :unstable("12.3391", 0s),
    :unstable("12.3448", 0s),
    :shows("12.3450"),
    :shows("-0.5000"),
  ]
  with_tool(() => {
    process = start_command("--samples -")
    for at, line in ["A\tS-1", "B\tSalt, \"dry\"", " A \t 2027/014 "] {
      expect becomes_true(1m, () => process.stdout().count("\n") == at + 1)
      process.type_text("{line}\n")
    }

    expect becomes_true(1m, () => process.stdout().count("\n") == 4)
    process.close_input()
    expect process.wait_for_exit(1s) == 0
    expect without_times(process.stdout())
      == header
        + [
          "TIME,A,S-1,12.3450,paired\n",
          "TIME,B,\"Salt, \"\"dry\"\"\",12.3450,paired\n",
          "TIME,A,2027/014,-0.5000,token reused\n",
        ].join("")
    expect Peers.count_of("A challenge") == 1 and Peers.count_of("B challenge") == 1
  })
}

test "a request that's bad, or fails to pair or to settle, has its record and the run goes on" {
  Peers.grams["B"] = "12.3450"
  Peers.quirks["X challenge"] = List.filled(9, Quirk.status(408))
  Peers.quirks["B weighing"] = List.filled(3, wobble)
  with_tool(() => {
    run = run_command(
      "--samples --settle-deadline 1300ms -",
      input: "# morning\nA\n..\tS-1\nX\tS-2\nB\tS-3\nB\tS-4",
    )
    expect run.exit_code == 1
    expect without_times(run.stdout) == """
      time,balance,sample,grams,result
      ,,,,FAILED: line 2 isn't a request
      ,,,,FAILED: line 3 isn't a request
      ,X,S-2,,"FAILED to pair at the challenge step: the deadline was missed, and no attempts are left"
      ,B,S-3,,FAILED to weigh (paired): the weight didn't settle
      TIME,B,S-4,12.3450,token reused

      """
    expect Peers.heard()
      == List<Text>.filled(3, "X challenge") + steps_of("B") + List<Text>.filled(4, "B weighing")
  })
}

test "a cached token that reaches its margin while settling is replaced" {
  Peers.lifetime_seconds = 2
  Peers.margin = 1200ms
  Peers.quirks["A weighing"] = [:shows("1.0000"), wobble, wobble, :shows("2.0000")]
  with_tool(() => {
    run = run_command("--samples --margin 1200ms -", input: "A\tS-1\nA\tS-2\n")
    expect run.exit_code == 0
    expect without_times(run.stdout)
      == "{header}TIME,A,S-1,1.0000,paired\nTIME,A,S-2,2.0000,paired\n"
    expect Peers.heard()
      == steps_of("A") + List<Text>.filled(3, "A weighing") + steps_of("A") + ["A weighing"]
  })
}

test "a cached token that gets 404 or 410 is kept, and a request for #1 is a comment" {
  Peers.grams["A"] = "12.3450"
  Peers.quirks["A weighing"] = [:prompt, :status(404), :status(410)]
  with_tool(() => {
    run = run_command("--samples -", input: "A\tS-1\n#1\tS-2\nA\tS-3\nA\tS-4\nA\tS-5\n")
    expect run.exit_code == 1 and Peers.count_of("A challenge") == 1
    expect without_times(run.stdout) == """
      time,balance,sample,grams,result
      TIME,A,S-1,12.3450,paired
      ,A,S-3,,FAILED to weigh (token reused): the gateway doesn't know this balance
      ,A,S-4,,FAILED to weigh (token reused): the deadline was missed
      TIME,A,S-5,12.3450,token reused

      """
  })
}

test "a record has the time when its stable weight arrived" {
  Peers.quirks["A confirmation"] = [:late(20s)]
  Peers.quirks["A weighing"] = [:unstable("1", 3s), :late(7s)]
  with_tool(() => {
    start = Clock.now()
    run = run_command("--samples -", input: "A\tS-1\nB\tS-2\n")
    recorded = time.parse(run.stdout.lines()[1].cut(',').0) else panic("there's no time")
    expect start + 29.5s < recorded < start + 31s
  })
}

test "settling has 10s by default, and --pause has no effect" {
  Peers.quirks["A weighing"] = List.filled(20, wobble)
  with_tool(() => {
    write_file("requests", "A\tS-1\nA\tS-2\n")
    process = start_command("--samples --rounds 1 --pause 1h requests")
    expect process.wait_for_exit(11s) == 1
    expect without_times(process.stdout())
      == header
        + ",A,S-1,,FAILED to weigh (paired): the weight didn't settle\nTIME,A,S-2,1.50,token reused\n"
    expect Peers.count_of("A weighing") == 21
  })
}

test "with no requests it prints the header and succeeds, and a bad one alone fails the run" {
  with_tool(() => {
    expect run_command("--samples -", input: each("", "# none\n\n"))
      == CommandResult { exit_code: 0, stdout: header }
    expect run_command("--samples -", input: "A")
      == CommandResult { exit_code: 1, stdout: "{header},,,,FAILED: line 1 isn't a request\n" }
    expect Peers.arrivals.is_empty()
  })
}

test "once the header or a record can't be written, nothing more is sent, and it exits with 3" {
  has_header = each(false, true)
  with_tool(() => {
    process = start_command("--samples -")
    if has_header { expect becomes_true(1s, () => process.stdout() == header) }
    process.close_output()
    process.type_text("A\tS-1\nB\tS-2\n")
    expect process.wait_for_exit(1m) == 3
    expect Peers.heard() == if has_header { steps_of("A") + ["A weighing"] } else { [] }
  })
}

// ## A file of samples that's saved over

fn batch(balance: Str, first: Int, count: Int) -> Text {
  List.filled_by(count, at => "{balance}\tS-{first + at}\n").join("")
}

// Runs `--samples q`, and rewrites q in place during the first weighing. Every sample has to be
// recorded as it was first listed.
fn expect_first_batch(balance: Str, count: Int, rewritten: Str) {
  Peers.grams[balance] = "12.3450"
  Peers.quirks["{balance} weighing"] = [:late(5s)]
  with_tool(() => {
    write_file("q", batch(balance, 1001, count))
    process = start_command("--samples q")
    expect becomes_true(1s, () => Peers.heard().has("{balance} weighing"))
    main_host().edit_disk(disk => disk.files["q"] = copy rewritten.bytes)
    expect process.wait_for_exit(1m) == 0

    records = without_times(process.stdout()).trim_prefix(header).lines()
    expect records.size == count
    for at, record in records {
      access = if at == 0 { "paired" } else { "token reused" }
      expect record == "TIME,{balance},S-{1001 + at},12.3450,{access}"
    }
  })
}

test "the next batch, saved over the file, doesn't lend its labels to this one's weights" {
  expect_first_batch("B-1", 400, batch("B-2", 2001, 400))
}

test "a file that's edited, emptied or added to is still weighed as it was" {
  set_time_limit(120s)
  listed = batch("A", 1001, 600)
  expect_first_batch(
    "A",
    600,
    each(listed.replace("S-1551", "S-1551-b"), "", listed + "A\tS-1601\n"),
  )
}

// ## A busy gateway

test "a step is sent again as often as --busy-retries says, and each wait is announced" {
  (option, retries) = each(("", 3), ("--busy-retries 0", 0), ("--busy-retries 5", 5))
  Peers.quirks["B-1 challenge"] = List.filled(9, Quirk.busy(429, 0))
  with_tool(() => {
    expect run_command("one {option}") == CommandResult {
      exit_code: 1,
      stdout: """
        B-1: FAILED to pair at the challenge step: the gateway responded with status 429
        0 weighed (0 paired, 0 reused), 1 failed

        """,
      stderr: "B-1: the gateway is busy, so waiting 0s\n".repeat(retries),
    }

    expect Peers.arrivals.size == retries + 1
  })
}

test "a busy step and a busy weighing are sent again, without using an attempt" {
  for balance in ["A", "B"] { Peers.grams[balance] = "12.3450" }
  Peers.quirks["A code"] = [:busy(503, 1)]
  Peers.quirks["B weighing"] = [:busy(429, 2)]
  with_tool(() => {
    expect run_command("--attempts 1 -", input: "A\nB\n") == CommandResult {
      exit_code: 0,
      stdout: "A: paired, 12.3450 g\nB: paired, 12.3450 g\n2 weighed (2 paired, 0 reused), 0 failed\n",
      stderr: """
        A: confirm the pairing on its display within 60s
        A: the gateway is busy, so waiting 1s
        B: confirm the pairing on its display within 60s
        B: the gateway is busy, so waiting 2s

        """,
    }

    expect Peers.count_of("A challenge") == 1 and Peers.count_of("B challenge") == 1
    expect Peers.count_of("A code") == 2 and Peers.time_to_repeat("A code") >= 1s
    expect Peers.count_of("B weighing") == 2 and Peers.time_to_repeat("B weighing") >= 2s
  })
}

test "a reply that isn't busy, or has no retries left, fails with its status" {
  Peers.quirks["A weighing"] = List.filled(9, Quirk.busy(503, 0))
  Peers.quirks["B challenge"] = [:status(503)]
  Peers.quirks["C challenge"] = [:busy(429, 61)]
  Peers.quirks["D challenge"] = [:busy(500, 1)]
  with_tool(() => {
    run = run_command("--busy-retries 2 -", input: "A\nB\nC\nD\n")
    expect run.exit_code == 1
    expect run.stdout == """
      A: FAILED to weigh (paired): the gateway responded with status 503
      B: FAILED to pair at the challenge step: the gateway responded with status 503
      C: FAILED to pair at the challenge step: the gateway responded with status 429
      D: FAILED to pair at the challenge step: the gateway responded with status 500
      0 weighed (0 paired, 0 reused), 4 failed

      """
    expect Peers.heard()
      == steps_of("A")
        + List<Text>.filled(3, "A weighing")
        + ["B challenge", "C challenge", "D challenge"]
  })
}

test "a sample whose retry would be too late fails, and keeps its token" {
  Peers.grams["A"] = "12.3450"
  Peers.quirks["A weighing"] = List.filled(2, Quirk.busy(503, 1))
  with_tool(() => {
    run = run_command("--samples --settle-deadline 1500ms -", input: "A\tS-1\nA\tS-2\n")
    expect run.exit_code == 1 and run.stderr.count("waiting") == 1
    expect without_times(run.stdout) == """
      time,balance,sample,grams,result
      ,A,S-1,,FAILED to weigh (paired): the gateway responded with status 503
      TIME,A,S-2,12.3450,token reused

      """
    expect Peers.count_of("A challenge") == 1 and Peers.count_of("A weighing") == 3
  })
}

test "a busy reply that fails its sample starts no wait for the next" {
  Peers.grams["A"] = "12.3450"
  Peers.quirks["A weighing"] = List.filled(2, Quirk.busy(503, 30))
  with_tool(() => {
    start = Clock.monotonic()
    run = run_command("--samples -", input: "A\tS-1\nA\tS-2\nA\tS-3\n")
    expect Clock.monotonic() - start < 5s
    expect run.exit_code == 1 and not run.stderr.contains("waiting")
    expect without_times(run.stdout) == """
      time,balance,sample,grams,result
      ,A,S-1,,FAILED to weigh (paired): the gateway responded with status 503
      ,A,S-2,,FAILED to weigh (token reused): the gateway responded with status 503
      TIME,A,S-3,12.3450,token reused

      """
  })
}

// ## Interruptions

table Stop | signal: unix.SignalKind | exit_code: Int {
  ctrl_c   | :int                    | 130
  sigterm  | :term                   | 143
}

// Sends the signal once `is_time`. The program has to end by it within 2s, and send and log nothing
// more. Returns all that it printed.
fn interrupt(process: HostProcess, stop: Stop, is_time: fn() -> Bool) -> Text {
  expect becomes_true(1h, is_time)
  (heard, logged) = (Peers.heard(), process.stderr())
  process.signal(stop.signal)
  expect process.wait_for_exit(2s) == stop.exit_code
  expect Peers.heard() == heard and process.stderr() == logged
  process.stdout()
}

test "a signal while the list is being read prints nothing" {
  with_tool(() => {
    process = start_command("-")
    process.type_text("B-1\n")
    expect process.wait_for_exit(1s) is none
    expect interrupt(process, each(Stop.all), () => true) == ""
  })
}

test "Ctrl-C while a confirmation is awaited keeps the weights so far" {
  for balance in ["A", "B"] { Peers.grams[balance] = "12.3450" }
  Peers.quirks["C confirmation"] = List.filled(400, Quirk.status(202))
  with_tool(() => {
    process = start_command("-", piped_input: "A\nB\nC\nD\n".bytes)
    expect interrupt(process, :ctrl_c, () => Peers.heard().has("C confirmation")) == """
      A: paired, 12.3450 g
      B: paired, 12.3450 g
      C: FAILED: the run was interrupted
      D: FAILED: the run was interrupted
      2 weighed (2 paired, 0 reused), 2 failed

      """
    expect not Peers.heard().has("D challenge")
  })
}

test "SIGTERM keeps a weight further down that a cached token fetched, and no round follows" {
  Peers.grams["B"] = "12.3450"
  Peers.quirks["A challenge"] = [:status(404), :late(1h)]
  with_tool(() => {
    process = start_command("- --rounds 3 --pause 0s", piped_input: "A\nB\n".bytes)
    expect interrupt(process, :sigterm, () => Peers.quirks["A challenge"].is_empty()) == """
      Round 1 of 3
      A: FAILED to pair at the challenge step: the gateway doesn't know this balance
      B: paired, 12.3450 g
      1 weighed (1 paired, 0 reused), 1 failed
      Round 2 of 3
      A: FAILED: the run was interrupted
      B: token reused, 12.3450 g
      1 weighed (0 paired, 1 reused), 1 failed

      """
  })
}

test "a signal during the pause prints nothing more" {
  with_tool(() => {
    process = start_command("one --rounds 2")
    expect interrupt(process, each(Stop.all), () => process.stdout() != "")
      == "Round 1 of 2\nB-1: paired, 1.50 g\n1 weighed (1 paired, 0 reused), 0 failed\n"
  })
}

test "a signal ends the wait for a busy step" {
  Peers.quirks["B-1 {each("challenge", "confirmation", "code", "token")}"] = [:busy(503, 60)]
  with_tool(() => {
    process = start_command("one")
    expect interrupt(process, each(Stop.all), () => process.stderr().contains("waiting 60s\n"))
      == "B-1: FAILED: the run was interrupted\n0 weighed (0 paired, 0 reused), 1 failed\n"
  })
}

test "Ctrl-C ends the wait for a busy weighing, and keeps the weights so far" {
  Peers.grams["A"] = "12.3450"
  Peers.quirks["B weighing"] = [:busy(503, 30)]
  with_tool(() => {
    process = start_command("-", piped_input: "A\nB\n".bytes)
    expect becomes_true(1m, () => Peers.heard().has("B weighing"))
    expect process.wait_for_exit(1s) is none
    expect interrupt(process, :ctrl_c, () => true) == """
      A: paired, 12.3450 g
      B: FAILED: the run was interrupted
      1 weighed (1 paired, 0 reused), 1 failed

      """
    expect Peers.count_of("B weighing") == 1
  })
}

// What a balance meets in the second round, and how many requests it takes to get its line.
table Fate  | has_token: Bool | route: Str     | quirk: Quirk | requests: Int {
  reused    | true            | "weighing"     | :prompt      | 1
  broken    | true            | "weighing"     | :status(500) | 1
  replaced  | true            | "weighing"     | :status(401) | 6
  awaited   | false           | "confirmation" | :status(202) | 6
  restarted | false           | "code"         | :status(410) | 8
  rejected  | false           | "code"         | :status(403) | 3
}

table line_of(fate: Fate, grams: Int) -> Text {
  :reused                             | _ => "token reused, {grams} g"
  :replaced or :awaited or :restarted | _ => "paired, {grams} g"
  :broken                             | _ => "FAILED to weigh (token reused): the gateway responded with status 500"
  :rejected                           | _ => "FAILED to pair at the code step: the code was rejected"
}

type Fates = List<Fate> where 1 <= it.size <= 5

test "whichever request is interrupted, each balance keeps what the gateway had settled" (
  fates: Fates,
  moment: u8,
  stop: Stop,
) {
  set_time_limit(120s)
  var list = ""
  for at, fate in fates {
    list.add("B-{at}\n")
    Peers.grams["B-{at}"] = "{at}"
    if not fate.has_token { Peers.quirks["B-{at} challenge"] = [:status(404)] }
  }

  with_tool(() => {
    process = start_command("- --rounds 3", piped_input: list.bytes)
    expect becomes_true(1m, () => process.stdout() != "")
    (first_report, start) = (process.stdout(), Peers.arrivals.size)

    end = start + Int(moment) % fates.sum(fate => fate.requests)
    Peers.max_replies = end
    for at, fate in fates { Peers.quirks["B-{at} {fate.route}"] = [fate.quirk] }
    printed = interrupt(process, stop, () => Peers.arrivals.size > end)

    var lines = ""
    for at, fate in fates {
      replies = Peers.heard()[start..end].count(request => request.starts_with("B-{at} "))
      line = if replies == fate.requests {
        line_of(fate, at)
      } else {
        "FAILED: the run was interrupted"
      }

      lines.add("B-{at}: {line}\n")
    }

    (paired, reused, failed) =
      (lines.count(": paired"), lines.count(": token"), lines.count("FAILED"))
    totals = "{paired + reused} weighed ({paired} paired, {reused} reused), {failed} failed\n"
    expect printed == "{first_report}Round 2 of 3\n{lines}{totals}"
  })
}

test "a signal while a line is awaited prints nothing more" {
  unfinished = each("", "B\tS-2", "B")
  with_tool(() => {
    process = start_command("--samples -")
    process.type_text("A\tS-1\n{unfinished}")
    printed = interrupt(process, each(Stop.all), () => process.stdout().count("\n") == 2)
    expect without_times(printed) == "{header}TIME,A,S-1,1.50,paired\n"
  })
}

test "Ctrl-C while a weight is settling gives that request its record, and later lines none" {
  Peers.grams["A"] = "12.3450"
  Peers.quirks["B weighing"] = List.filled(99, wobble)
  with_tool(() => {
    process = start_command("--samples -")
    process.type_text("A\tS-1\nB\tS-2\nC\tS-3\n")
    expect without_times(interrupt(process, :ctrl_c, () => Peers.count_of("B weighing") == 2))
      == "{header}TIME,A,S-1,12.3450,paired\n,B,S-2,,FAILED: the run was interrupted\n"
    expect not Peers.heard().has("C challenge")
  })
}

test "whichever call to the gateway is interrupted, each request that began has one record" {
  // Each request's record, and how many replies it takes to get that far.
  records: [(Str, Int)] = [
    ("TIME,A,S-1,1.50,paired\n", 6),
    (",,,,FAILED: line 2 isn't a request\n", 6),
    (",B,S-3,,FAILED to pair at the code step: the code was rejected\n", 9),
    ("TIME,A,S-4,1.50,paired\n", 16),
  ]
  Peers.quirks["A weighing"] = [wobble, :prompt, wobble, :status(401)]
  Peers.quirks["B code"] = [:status(403)]
  (replies, stop) = (each(0..16), each(Stop.all))
  Peers.max_replies = replies

  var expected = copy header
  for (record, needed) in records {
    if needed <= replies { expected.add(record) }
  }

  under_way = if replies < 6 { "A,S-1" } else if replies < 9 { "B,S-3" } else { "A,S-4" }
  with_tool(() => {
    process = start_command("--samples -")
    process.type_text("A\tS-1\nbad\nB\tS-3\nA\tS-4\nbad\nC\tS-6\n")
    expect without_times(interrupt(process, stop, () => Peers.arrivals.size > replies))
      == "{expected},{under_way},,FAILED: the run was interrupted\n"
  })
}

// ## Injected faults

test "whatever fails, each balance is reported and no token is shown" {
  with_tool(() => {
    run = simulate(() => run_command("three --rounds 2"))
    expect not (run.stdout + run.stderr).contains("s3cret")
    match run.exit_code {
      0 | 1 => {
        expect ["B-1: ", "B-2: ", "B-3: "].all(start => run.stdout.count(start) == 2)
        expect (run.exit_code == 1) == run.stdout.contains("FAILED")
      }
      2 => expect run.stderr.starts_with(`pair-balances: "three": `) and Peers.arrivals.is_empty()
      3 => expect run.stderr.contains("the report was lost")
      else => expect run.exit_code is 137 | 143  // The simulation sent SIGKILL or SIGTERM.
    }
  })
}

test "whatever fails, the records are in order, each with its own stable weight or with none" {
  Peers.has_stragglers = true
  for balance in ["1", "2"] {
    Peers.grams[balance] = "{balance}.00"
    Peers.quirks["{balance} weighing"] = [wobble]
  }

  with_tool(() => {
    write_file("requests", "1\tS-0\n2\tS-1\n1\tS-2\n")
    run = simulate(() => run_command("--samples requests"))
    expect not (run.stdout + run.stderr).contains("s3cret")

    lines = without_times(run.stdout)
    records = lines.trim_prefix(header).lines()
    for at, record in records {
      balance = at % 2 + 1
      expect record.starts_with("TIME,{balance},S-{at},{balance}.00,")
        or (record.starts_with(",{balance},S-{at},,") and record.contains("FAILED"))
    }

    match run.exit_code {
      0 | 1 => expect records.size == 3 and (run.exit_code == 1) == run.stdout.contains("FAILED")
      2 => expect run.stderr.contains(`pair-balances: "requests": `)
      3 => expect run.stderr.contains("a record was lost")
      else => expect run.exit_code is 137 | 143  // The simulation sent SIGKILL or SIGTERM.
    }
  })
}

test "whatever fails, a busy weighing doesn't come back too soon or too often" {
  Peers.quirks["B-1 token"] = [:busy(429, 1)]
  Peers.quirks["B-1 weighing"] = List.filled(9, Quirk.busy(503, 20))
  with_tool(() => {
    run = simulate(() => run_command("one --busy-retries 2"))
    expect run.exit_code != 0 and not (run.stdout + run.stderr).contains("s3cret")

    weighings = Peers.times_of("B-1 weighing")
    expect weighings.size <= 3
    for at in 1..weighings.size { expect weighings[at] - weighings[at - 1] >= 20s }
  })
}
