# pair-balances
Pairs a lab's balances through their gateway, fetches a weighing from each, and prints which paired,
which failed, and why. Tokens are kept in memory, and reused in later rounds until they near expiry.
With `--samples`, it weighs samples on request instead, and prints a record of each.

## Running it
Build it with `stet release -o out/pair-balances`, and keep the files in out/ together.

    printf 'B-1\nB-2\n' > balances.txt
    export GATEWAY_URL=https://gateway.lab.example
    out/pair-balances balances.txt
    out/pair-balances balances.txt --rounds 3 --pause 30s

The list has one name on each line, and `-` reads it from standard input. Blank lines and lines that
begin with # are skipped. Standard error says which display to go to, and the report looks like this:

    B-1: paired, 12.3450 g
    B-2: FAILED to pair at the code step: the code was rejected
    1 weighed (1 paired, 0 reused), 1 failed

A name can't contain a slash, a backslash or a control character. Nor can it be one that the HTTP
client won't send: one that a server might read as `.` or `..`, such as `%2e%2e`, `%252e`, `..;x` or
`..?`, or that has an escape like `%00`. `50%`, `a;b`, `B.1` and `Room 2` are fine. A list with a bad
name is refused before any pairing, and before GATEWAY_URL is looked at. So away from the lab, run it
with GATEWAY_URL unset: if that's what it complains of, the list is good.

`--help` lists the options for each deadline, the number of attempts (3), the safety margin (10s) and
the cache's size (256). The exit code is 0 if every weighing was fetched, 1 if any wasn't, 2 for a bad
list, option or GATEWAY_URL, and 3 if the report couldn't be written.

At Ctrl-C or SIGTERM, it gives up what it's waiting for, sends nothing more, and prints the report of
the round under way within two seconds, as long as its output is being read. Each balance keeps the
weight or the reason that it has, and the rest read `FAILED: the run was interrupted`. Between rounds,
or while the list is being read, it prints nothing more. Either way it ends by that signal.

## When the gateway is busy
A reply is busy if its status is 429 or 503, and it has exactly one `Retry-After`, of 0 to 60 seconds
in digits alone. Standard error then says `B-1: the gateway is busy, so waiting 2s`, and the same
request is sent again after that wait. Nothing else is sent meanwhile, and Ctrl-C or SIGTERM ends the
wait. The report and the records don't mention retries.

`--busy-retries` (3) is the most times that one request is sent again. Each poll for a confirmation,
and each ask while settling, has its own count, and a retry doesn't use up one of `--attempts`. With
no retries left, a busy reply fails at once, like any other error with its status.

A step of pairing keeps its deadline through the wait. If that has passed by the end of it, pairing
starts again, which does use an attempt. So for a gateway that asks for 5s or more, lengthen the
steps' deadlines. A weighing has its whole deadline again, but its token is still never sent past the
margin. With `--samples`, a weighing fails at once if its retry would start after the settle deadline.

## Weighing samples
    out/pair-balances --samples - | tee records.csv

Type or scan a balance's name, a tab and the sample's label, which is any text without a control
character. Blanks around each part, blank lines and comments are ignored. Requests are answered one
at a time, in order, and tokens are kept between them. The output is CSV, with a record for each:

    time,balance,sample,grams,result
    2027-01-07T09:30:05Z,B-1,S-1,12.3450,paired
    2027-01-07T09:31:40Z,B-1,"Salt, ""dry""",-0.5000,token reused
    ,B-1,S-3,,FAILED to weigh (token reused): the weight didn't settle
    ,,,,FAILED: line 4 isn't a request

**Labels are written as given, so a spreadsheet may take one for a formula,** and run it, if it
begins with `=`, `+`, `-` or `@`. Import the `sample` column as text.

Only a stable weight is recorded, with the time in UTC when it arrived. After an unstable one, the
balance is asked again in 500ms, until `--settle-deadline` (10s) has passed since the first ask. An
ask that's under way by then still counts. If a cached token is refused or reaches its margin, the
balance is paired again, and settling starts afresh. Any other failure ends just that request.

At the end of the input, the exit code is 1 if any request failed, and otherwise 0. It's 2 for
`--rounds` above 1, a LIST that can't be opened or read, or a bad GATEWAY_URL. If a record can't be
written, nothing more is sent, and it's 3. `--pause` has no effect.

At Ctrl-C or SIGTERM, the request under way gets its record, which reads `FAILED: the run was
interrupted` unless it has a weight or a reason already. Later lines get none, and the program ends
by that signal.

## The gateway's API
Each path begins with `/balances/NAME`. GATEWAY_URL has to be https, unless it's on this machine.

| Request | Sends | Reply | Default deadline |
|-|-|-|-|
| `POST /challenge` | `{}` | `{"challenge":"c1"}` | 5s |
| `POST /confirmation` | `{"challenge":"c1"}` | 200 once confirmed, or 202 to be asked again in 500ms | 60s in all |
| `POST /code` | `{"challenge":"c1","code":"OURS"}`, with a random code | `{"code":"THEIRS"}` | 10s |
| `POST /token` | `{"challenge":"c1","code":"THEIRS"}` | `{"token":"…","lifetime_seconds":900}` | 5s |
| `GET /weighing` | `Authorization: Bearer TOKEN` | `{"grams":"12.3450","stable":true}` | 10s |

401 and 403 are refusals, 404 is an unknown balance, and 408, 410 and 504 count as a missed deadline.
Only 200 is success. Apart from a confirmation's 202, any other 2xx is an error, just as a 500 is.

A weight whose text contains the token that was sent for it fails, as a reply that couldn't be read.
Only that one token is looked for, so another balance's, or an earlier one, would still be printed.

## What's proved and what's tested
The proofs stop at the HTTP client. They cover what it's asked to send, and what's done with its
answers. The deadlines, the margin, the attempts, the retries and the cache's size in them are proved
to be those of the options. Items 1 to 5 and 9 cover samples as well as rounds.

Proved, in the order of the rules in NOTES.md:
1. A request with a token, cached or new, only starts if the clock shows time left before the token's
   expiry less the margin, and its time limit is no more than that time. The client is asked to send
   it once, and to follow no redirect. That it obeys, and sends nothing after the limit, is only
   tested: with a slow connection, a slow TLS handshake and a dropped connection. Its timer starts a
   moment after the clock is read, and the margin has to cover that moment and the time in transit.
2. Every attempt at pairing begins at the first step, and takes each later step only once the gateway
   has accepted the one before it. Each step gets its own deadline, which its retries and all the
   polls for a confirmation share. The clock is read after every reply, and one that's past the
   deadline is late whatever it says. A late step starts a new attempt, until none are left. An error
   that comes in time and isn't busy is judged by its status, even if its body is damaged. An
   interruption overrides both. What each error means, and that a silent gateway is given up on in
   time, is only tested. It isn't proved that a step is never given up on early, and one is if its
   TLS handshake takes over 10s.
3. A balance is only asked for a weighing with a token that its own final step returned earlier in
   the run. No code can weigh with a session that it made up or extended, even by way of the cache.
   Each of the four steps, and a weighing, only succeeds on a 200. How a balance's name is spelled
   in a path is only tested.
4. The compiler refuses to print or log a sealed token. Only src/token.stet can unseal one, and only
   one function there can make a header of it. The two calls whose replies may hold a token print
   nothing but the notice of a busy wait, and their failures hold no text from a reply. All that the
   notice takes from the reply is the wait. That a weight is a decimal number, and
   doesn't contain the token that was sent for it, is checked at every weighing. That the HTTP client
   logs no token is only tested.
5. There's one cache. It never holds more tokens than its size, and never gives one balance another's.
6. Each round prints a line for each name on the list, in order. Its weight, or its reason, comes
   from weighing or pairing that same balance in that round, and it says FAILED after the name just
   when there's no weight. The client is asked for a new connection for each weighing. That nothing
   from an earlier connection can then pass for its reply is only tested. So are the wording of the
   reasons, the totals, and that a name that's listed twice is weighed twice.
7. The weight from every weighing that succeeds is in its round's report, under its own balance, and
   each round that begins goes on to write its report. Once the program has noticed an interruption,
   no request or round starts, and a request that's cut short fails as interrupted. That a signal is
   noticed, and in time, that it doesn't cut off the writing, and that the program ends by it, is
   only tested.
8. With `--samples`, each request that's taken gets one record, which is written before the next is
   taken, and none is weighed once a record has been lost. The record has the request's own balance
   and label. A weight in it is a stable one, which that balance gave after the request was read, and
   no stable weight that was fetched is left out. Without one, it has no time or grams, and says
   FAILED. Once the program has noticed an interruption, it takes no further request. Turning lines
   into requests, the time in a record, and writing its fields as CSV are only tested.
9. A request is only retried after a busy reply, once the clock shows that its wait is over, and no
   more often than `--busy-retries` allows. A step only fails as busy with no retries left, and a
   weighing only then or with too little time left to settle. A wait is also over before its step
   counts as late, or its token as run out. A new attempt, or a new token, begins a new count. Only a
   429 or a 503 is busy, and its wait is at most 60s. Reading that wait from `Retry-After`, that it
   doesn't last longer than was asked, and the notice's wording are only tested.

For settling, it's proved that a token is only sent again for the same sample after an unstable
weight or a busy reply, and while the clock shows time left before the settle deadline. A request
only fails for not settling once that deadline has passed, and a round never settles. The 500ms
between asks, and pairing again when a cached token is spent, are only tested. Memory was measured by
hand, and stayed under 4 MB over 60,000 samples, 30,000 different balances and 3 million bad requests.

It's also proved that each attempt draws 16 random bytes for its code. That those are what's sent,
and that they differ from run to run, is only tested.

The rest is only tested: reusing and dropping tokens, what's in each request's body, reading the
list, the options and the replies, and the exit codes. The tests use a scripted gateway, with and
without kept-alive connections, a plain model that predicts every request and result, injected
faults, and real sockets over http and https. The program has never been run against a real gateway.
