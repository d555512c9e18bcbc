# pair-balances
This command fetches weights from a lab's analytical balances. The balances are reached through a
gateway, and each has to be paired before it gives a weight: someone confirms the pairing on the
balance's display, and the gateway then issues a token that lasts for a while. The command does that
pairing, reuses each token until it nears its expiry, and reports every weight or why there's none.

It can weigh a list of balances, or it can weigh labeled samples on request and record them as CSV.
It has been tested against scripted gateways, but has never been run against a real one.

## Trying it
Build it from the project's top folder, which takes a minute or two. If you move the program, keep
the files in out/ together.

    stet release -o out/pair-balances

You don't need a lab to try it. test/stand_in.py, which needs Python 3, runs a command against a
stand-in gateway, where every balance confirms at once and shows 12.3450 g.

    $ printf 'B-1\nB-2\n' > balances.txt
    $ python3 test/stand_in.py out/pair-balances balances.txt
    B-1: confirm the pairing on its display within 60s
    B-2: confirm the pairing on its display within 60s
    B-1: paired, 12.3450 g
    B-2: paired, 12.3450 g
    2 weighed (2 paired, 0 reused), 0 failed

The first two lines are on standard error, and say which display to go to. The rest is the report.
In a lab, set the environment variable `GATEWAY_URL` to your gateway's address, and run
`out/pair-balances balances.txt` by itself. The address has to be https, unless it's on this
machine.

## Weighing a list
The list has one balance's name on each line, and `-` in place of its file reads standard input.
Blanks around a name, blank lines and lines that begin with `#` are ignored. A balance that's listed
twice is weighed twice. One that fails doesn't stop the others, and its line gives the reason, as in
`B-2: FAILED to pair at the code step: the code was rejected`.

To weigh the list more than once, add options such as `--rounds 3 --pause 30s`. Tokens are kept in
memory, so later rounds reuse them, but each new run pairs again.

Each step of pairing has a deadline, and missing one starts the pairing again, for 3 attempts in
all. A token is only used until a safety margin of 10s before its expiry, and at most 256 are kept.
`--help` lists the options that change these numbers.

The exit code is 0 if every weight was fetched, and 1 if any wasn't. It's 2 for a bad list, option
or `GATEWAY_URL`, and 3 if the report couldn't be written.

Ctrl-C or SIGTERM stops the run and prints the report of the round under way. Each balance keeps the
weight or the reason that it has, and the rest read `FAILED: the run was interrupted`.

## Weighing samples
With `--samples`, each line is a request: a balance's name, a tab and the sample's label. The label
is any text without a control character. Blanks around each part, blank lines and comments are
ignored. Requests are answered one at a time, in order, and each gets a record in CSV.

    $ printf 'B-1\tS-1\nB-1\tSalt, "dry"\n' > samples.txt
    $ python3 test/stand_in.py out/pair-balances --samples samples.txt
    time,balance,sample,grams,result
    B-1: confirm the pairing on its display within 60s
    2027-01-07T09:30:05Z,B-1,S-1,12.3450,paired
    2027-01-07T09:30:05Z,B-1,"Salt, ""dry""",12.3450,token reused

At the bench, run `out/pair-balances --samples - | tee -i records.csv`, and type or scan each
request once its sample is on the pan. Without `-i`, Ctrl-C would end `tee` too, and lose the last
record.

Only a stable weight is recorded, with the time in UTC when it arrived. After an unstable one, the
balance is asked again in 500ms, until `--settle-deadline` (10s) has passed since the first ask. A
request that fails has no time or grams, and its result gives the reason, such as
`FAILED to weigh (token reused): the weight didn't settle` or `FAILED: line 4 isn't a request`. The
run then goes on to the next.

At the end of the input, the exit code is 1 if any request failed, and otherwise 0. It's 2 for a bad
option or `GATEWAY_URL`, or input that can't be opened or read. If a record can't be written,
nothing more is sent, and it's 3. At Ctrl-C or SIGTERM, the request under way gets its record, and
later lines get none.

## What to watch out for
- **Don't scan ahead.** Samples that are queued for one balance all get whatever is on its pan.
- **Import the `sample` column as text.** Labels are written as given, so a spreadsheet may run one
  as a formula if it begins with `=`, `+`, `-` or `@`.
- A balance named `#1` is taken for a comment. A lone carriage return doesn't end a comment, so what
  follows it on that line is skipped too.
- SIGHUP, as from a closed terminal, loses the round's weights.
- A busy reply that fails its request starts no wait, so queued samples can all fail at once.
- A cached token that gets 404 or 410 is kept, so its balance can go on failing until it runs out.
- After Ctrl-Z during a weighing, its record has the time of `fg`, or it misses its deadline.
  Rarely, an expired token goes out at `fg`.
- Over https, a reply that's ended only by a close, without TLS's close_notify, is a lost
  connection.

## What's proved and what's tested
Stet proves the rules below for every input when the program is built. The deadlines, the margin and
the limits in them are proved to be the ones in your options.

1. **No token is sent late.** A weighing only starts if the clock shows time left before its token's
   expiry less the margin, and it's limited to that time. The margin has to cover the time in
   transit, and the moment between reading the clock and starting the request's timer.
2. **Pairing starts again from the first step.** Each later step is only taken after a 200 for the
   one before it. Each step has its own deadline, which its retries and polls share. A reply that
   ends after the deadline is late whatever it says, and starts a new attempt if any are left. An
   error that ends in time and isn't busy is judged by its status, even if its body is damaged. An
   interruption overrides both. Each attempt draws 16 random bytes for its code.
3. **No balance is weighed before it's paired.** It's only weighed with a token from its own final
   step, earlier in this run, and that token's life is never extended. Each step, and a weighing,
   only succeeds on a 200.
4. **No token is printed.** A token is sealed, so the compiler refuses to print or log it. The
   requests whose replies may hold one print only the notice of a busy wait, and their failures hold
   no text from a reply. Every weight is checked as it arrives: it has to be a decimal number that
   doesn't contain the token that was sent for it.
5. **The cache is bounded.** There's one cache. It never holds more tokens than its size, and never
   gives one balance another's.
6. **Every balance is reported.** Each round prints a line for each name on the list, in order. Its
   weight or its reason comes from that same balance in that round, and it says FAILED just when
   there's no weight.
7. **An interruption loses no weight.** Each round that begins goes on to write its report, with
   every weight that it fetched. Once the program has noticed an interruption, no request or round
   starts, and a request that's cut short fails as interrupted.
8. **Each sample gets one record,** which is written before the next request is taken, and has that
   request's own balance and label. A weight in it is a stable one, which that balance gave after
   the request was read. Without a weight, it has no time or grams, and says FAILED. Nothing is
   weighed once a record is lost, and no request is taken once an interruption is noticed.
9. **Settling ends at the first stable weight.** The balance is only asked again after an unstable
   weight or a busy reply, and only before the settle deadline. "The weight didn't settle" is never
   said before that deadline, and a round never waits for a weight to settle.
10. **No retry comes early.** A request is only retried after a busy reply, once its wait is over,
    and no more often than `--busy-retries` allows. A wait that has begun is also served before
    pairing starts again for a deadline or a token that ran out meanwhile. The count is for one
    request, so a new attempt or a new token begins a new one.

The rest is only tested, with scripted gateways, a plain model that predicts every request and
result, injected faults, and real sockets over http and https.

- It's only tested that a good balance gets weighed, and which tokens are reused or dropped.
- The limits on retries and on settling are proved for one weighing at a time. It's only tested that
  the program doesn't then begin another, after a failure or in place of a sample's stable weight,
  and that it pairs again when a cached token is refused or runs out.
- The HTTP client is proved to be asked to keep to its time limit, to send a token once, to follow
  no redirect, and to open a new connection for each request. It's only tested that it obeys, and
  logs no token.
- Reading replies is only tested: which are busy, how long they ask to wait, what each error means,
  the limit on their size, and the weight and the lifetime in them. It's proved that only a 429 or a
  503 is busy, for at most 60s.
- Reading the options, the list and the samples' lines is only tested. That includes that a request
  is one whole line, even if its file is saved over.
- It's only tested that a signal is noticed in time, doesn't cut off the writing, and ends the
  program.
- Timing is only tested: the pauses between asks and between polls, the last poll, that a wait isn't
  longer than was asked, and that a step isn't given up on early.
- The form of what's sent and printed is only tested: a name's spelling in a path, each request's
  body, the wording, the totals, a record's time, the CSV and the exit codes.

## The fine print
NOTES.md has the smaller rules that aren't given here.

### Names
A name can't contain a slash, a backslash or a control character. Nor can it be one that the HTTP
client won't send: one that a server might read as `.` or `..`, such as `%2e%2e`, `%252e`, `..;x` or
`..?`, or that has an escape like `%00`. `50%`, `a;b`, `B.1` and `Room 2` are fine. A list with a
bad name is refused before any pairing, and before `GATEWAY_URL` is looked at. So to check a list
away from the lab, run it with `GATEWAY_URL` unset. If that's what it complains of, the list is
good.

### Samples
A plain file is read whole when the run begins, even as `- < FILE`, so let it finish saving first.
Its requests are the lines that it held then, even if it's later overwritten, shortened or added to.
A file of 500 MB takes about 500 MB of memory. A pipe or a terminal is answered line by line, and
memory stayed under 4 MB over 60,000 samples, 30,000 different balances and 3 million bad requests.

An ask that's under way at the settle deadline still counts. If a cached token is refused or reaches
its margin, the balance is paired again, and settling starts afresh. `--rounds` above 1 is refused,
and `--pause` has no effect.

### Interruptions
At Ctrl-C or SIGTERM, the program gives up what it's waiting for and sends nothing more. It prints
the report within two seconds, as long as its output is being read, and then ends by that signal. A
sample under way reads `FAILED: the run was interrupted`, unless it has a weight or a reason
already. Between rounds, or while the list is being read, it prints nothing more.

The same holds for a run that's suspended and then killed, as by Ctrl-Z and `kill %1`, though a
request that was already connecting may still go out.

### A busy gateway
A reply is busy if its status is 429 or 503, and it has exactly one `Retry-After`, of 0 to 60
seconds in digits alone. Standard error then says `B-1: the gateway is busy, so waiting 2s`, and the
same request is sent again after that wait. Nothing else is sent meanwhile, and Ctrl-C or SIGTERM
ends the wait. The report and the records don't mention retries.

`--busy-retries` (3) is the most times that one request is sent again. Each poll for a confirmation,
and each ask while settling, has its own count, and a retry doesn't use up one of `--attempts`. With
no retries left, a busy reply fails at once, like any other error with its status. One that arrives
after its deadline is a missed deadline, and starts no wait.

A step of pairing keeps its deadline through the wait. If that has passed by the end of it, pairing
starts again, which does use an attempt. So if a step's waits may add up to 5s or more, lengthen the
steps' deadlines. A weighing has its whole deadline again, but its token is still never sent past
the margin. With `--samples`, a weighing fails at once if its retry would start after the settle
deadline.

### The gateway's API
Each path begins with `/balances/NAME`. Each request has a connection of its own, so over https its
deadline includes a handshake. A handshake is given up after 10s, even if the deadline is longer.

| Request | Sends | Reply | Default deadline |
|-|-|-|-|
| `POST /challenge` | `{}` | `{"challenge":"c1"}` | 5s |
| `POST /confirmation` | `{"challenge":"c1"}` | 200 once confirmed, or 202 to be asked again in 500ms | 60s in all |
| `POST /code` | `{"challenge":"c1","code":"OURS"}`, with a random code | `{"code":"THEIRS"}` | 10s |
| `POST /token` | `{"challenge":"c1","code":"THEIRS"}` | `{"token":"…","lifetime_seconds":900}` | 5s |
| `GET /weighing` | `Authorization: Bearer TOKEN` | `{"grams":"12.3450","stable":true}` | 10s |

401 and 403 are refusals, 404 is an unknown balance, and 408, 410 and 504 count as a missed
deadline. Only 200 is success. Apart from a confirmation's 202, any other 2xx is an error, just as a
500 is. A reply's body is only read up to 64 KiB.

A pause between polls ends early 200ms before the confirmation's deadline, for one last poll. A
pause that begins after that moment lasts until the deadline.

A weight whose text contains the token that was sent for it fails, as a reply that couldn't be read.
Only that one token is looked for, so another balance's, or an earlier one, would still be printed.

## Working on it
Start at src/main.stet, which has `main` and the rules of the whole program. It hands the work to
rounds.stet or samples.stet, and both get each weight through lab.stet. That uses pairing.stet and
weighing.stet, which call the routes in gateway.stet.

`stet test` runs the tests in src/, on a simulated network. The scripts in test/ run the built
program against the gateway in test/scripted.py. A change has to pass `stet prove --thorough`, and
then `stet test --thorough --scripts`.
