# pair-balances
Pairs a lab's balances through their gateway, fetches a weighing from each, and prints which paired,
which failed, and why. Tokens are kept in memory, and reused in later rounds until they near expiry.
With `--samples`, it weighs samples on request instead, and prints a record of each.

## Running it
Build it with `stet release -o out/pair-balances`, and keep the files in out/ together.

    printf 'B-1\nB-2\n' > balances.txt
    export GATEWAY_URL=https://gateway.lab.example
    out/pair-balances balances.txt
    out/pair-balances balances.txt --rounds 3 --pause 30s

The list has one name on each line, and `-` reads it from standard input. Blank lines and lines that
begin with # are skipped. Standard error says which display to go to, and the report looks like this:

    B-1: paired, 12.3450 g
    B-2: FAILED to pair at the code step: the code was rejected
    1 weighed (1 paired, 0 reused), 1 failed

A name can't contain a slash, a backslash or a control character. Nor can it be one that the HTTP
client won't send: one that a server might read as `.` or `..`, such as `%2e%2e`, `%252e`, `..;x` or
`..?`, or that has an escape like `%00`. `50%`, `a;b`, `B.1` and `Room 2` are fine. A list with a bad
name is refused before any pairing, and before GATEWAY_URL is looked at. So away from the lab, run it
with GATEWAY_URL unset: if that's what it complains of, the list is good.

`--help` lists the options for each deadline, the number of attempts (3), the safety margin (10s) and
the cache's size (256). The exit code is 0 if every weighing was fetched, 1 if any wasn't, 2 for a bad
list, option or GATEWAY_URL, and 3 if the report couldn't be written.

At Ctrl-C or SIGTERM, it gives up what it's waiting for, sends nothing more, and prints the report of
the round under way within two seconds, as long as its output is being read. Each balance keeps the
weight or the reason that it has, and the rest read `FAILED: the run was interrupted`. Between rounds,
or while the list is being read, it prints nothing more. Either way it ends by that signal. All of
this also holds for a run that's suspended and then killed, as by Ctrl-Z and `kill %1`.

## When the gateway is busy
A reply is busy if its status is 429 or 503, and it has exactly one `Retry-After`, of 0 to 60 seconds
in digits alone. Standard error then says `B-1: the gateway is busy, so waiting 2s`, and the same
request is sent again after that wait. Nothing else is sent meanwhile, and Ctrl-C or SIGTERM ends the
wait. The report and the records don't mention retries.

`--busy-retries` (3) is the most times that one request is sent again. Each poll for a confirmation,
and each ask while settling, has its own count, and a retry doesn't use up one of `--attempts`. With
no retries left, a busy reply fails at once, like any other error with its status.

A step of pairing keeps its deadline through the wait. If that has passed by the end of it, pairing
starts again, which does use an attempt. So if a step's waits may add up to 5s or more, lengthen the
steps' deadlines. A weighing has its whole deadline again, but its token is still never sent past the
margin. With `--samples`, a weighing fails at once if its retry would start after the settle deadline.

## Weighing samples
    out/pair-balances --samples - | tee -i records.csv

Type or scan a balance's name, a tab and the sample's label, which is any text without a control
character. Blanks around each part, blank lines and comments are ignored. Requests are answered one
at a time, in order, and tokens are kept between them. The output is CSV, with a record for each:

    time,balance,sample,grams,result
    2027-01-07T09:30:05Z,B-1,S-1,12.3450,paired
    2027-01-07T09:31:40Z,B-1,"Salt, ""dry""",-0.5000,token reused
    ,B-1,S-3,,FAILED to weigh (token reused): the weight didn't settle
    ,,,,FAILED: line 4 isn't a request

**Labels are written as given, so a spreadsheet may take one for a formula,** and run it, if it
begins with `=`, `+`, `-` or `@`. Import the `sample` column as text.

A plain file is read whole when the run begins, even as `- < FILE`, so memory grows with its size.
Its requests are the lines that it held then, even if it's later overwritten, shortened or added to.
Let it finish saving before you start. A pipe or a terminal is answered line by line, in level memory.

Only a stable weight is recorded, with the time in UTC when it arrived. After an unstable one, the
balance is asked again in 500ms, until `--settle-deadline` (10s) has passed since the first ask. An
ask that's under way by then still counts. If a cached token is refused or reaches its margin, the
balance is paired again, and settling starts afresh. Any other failure ends just that request.

At the end of the input, the exit code is 1 if any request failed, and otherwise 0. It's 2 for
`--rounds` above 1, a LIST that can't be opened or read, or a bad GATEWAY_URL. If a record can't be
written, nothing more is sent, and it's 3. `--pause` has no effect.

At Ctrl-C or SIGTERM, the request under way gets its record, which reads `FAILED: the run was
interrupted` unless it has a weight or a reason already. Later lines get none, and the program ends
by that signal. Without `-i`, Ctrl-C would end `tee` too, and that last record would be lost.

## The gateway's API
Each path begins with `/balances/NAME`. GATEWAY_URL has to be https, unless it's on this machine.
Each request has a connection of its own, so over https its deadline includes a handshake.

| Request | Sends | Reply | Default deadline |
|-|-|-|-|
| `POST /challenge` | `{}` | `{"challenge":"c1"}` | 5s |
| `POST /confirmation` | `{"challenge":"c1"}` | 200 once confirmed, or 202 to be asked again in 500ms | 60s in all |
| `POST /code` | `{"challenge":"c1","code":"OURS"}`, with a random code | `{"code":"THEIRS"}` | 10s |
| `POST /token` | `{"challenge":"c1","code":"THEIRS"}` | `{"token":"…","lifetime_seconds":900}` | 5s |
| `GET /weighing` | `Authorization: Bearer TOKEN` | `{"grams":"12.3450","stable":true}` | 10s |

401 and 403 are refusals, 404 is an unknown balance, and 408, 410 and 504 count as a missed deadline.
Only 200 is success. Apart from a confirmation's 202, any other 2xx is an error, just as a 500 is.

A pause between polls ends early 200ms before the confirmation's deadline, for one last poll. One that
begins after that moment lasts until the deadline, and a reply after the deadline is late.

A body over 64 KiB is too large, and the rest isn't waited for. Such an error is judged by its status
and `Retry-After`, and such a 200 is a reply that couldn't be read. A body that stalls within the
limit is a missed deadline.

A weight whose text contains the token that was sent for it fails, as a reply that couldn't be read.
Only that one token is looked for, so another balance's, or an earlier one, would still be printed.

## What's proved and what's tested
Items 1 to 5 and 9 cover samples as well as rounds.
The deadlines, the margin and the limits in them are proved to be the ones in your options.

Proved:
1. **No late token.** A weighing only starts if the clock shows time left before its token's expiry
   less the margin, and it's limited to that time. The margin has to cover the time in transit, and
   the moment between reading the clock and starting the request's timer.
2. **Pairing starts again from the first step.** Each later step is only taken after a 200 for the
   one before it. Each step has its own deadline, which its retries and polls share. A reply that
   ends after the deadline is late whatever it says, and starts a new attempt if any are left. An
   error that ends in time and isn't busy is judged by its status, even if its body is damaged. An
   interruption overrides both.
3. **No weighing before pairing.** A balance is only weighed with a token from its own final step,
   earlier in this run, and that token's life is never extended. Each step, and a weighing, only
   succeeds on a 200.
4. **No token in the output.** A token is sealed, so the compiler refuses to print or log it. The
   requests whose replies may hold one print only the notice of a busy wait, and their failures hold
   no text from a reply. Every weight is checked as it arrives: it has to be a decimal number that
   doesn't contain the token that was sent for it.
5. **A bounded cache.** There's one cache. It never holds more tokens than its size, and never gives
   one balance another's.
6. **Every balance is reported.** Each round prints a line for each name on the list, in order. Its
   weight or its reason comes from that same balance in that round, and it says FAILED just when
   there's no weight.
7. **An interruption loses no weight.** Each round that begins goes on to write its report, with
   every weight that it fetched. Once the program has noticed an interruption, no request or round
   starts, and a request that's cut short fails as interrupted.
8. **One record for each sample.** Each request that's taken gets one record, which is written before
   the next is taken. It has that request's own balance and label. A weight in it is a stable one,
   which that balance gave after the request was read. Without a weight, it has no time or grams, and
   says FAILED. Nothing is weighed once a record is lost, and no request is taken once an interruption
   is noticed.
9. **No early retry.** A request is only retried after a busy reply, once its wait is over, and no
   more often than `--busy-retries` allows. A wait that has begun is also served before pairing
   starts again for a deadline or a token that ran out meanwhile. The count is for one request, so a
   new attempt or a new token begins a new one. If a busy reply is late, or fails its request, there's
   no wait at all, and the next request goes at once.

It's also proved that settling ends at the first stable weight. It only asks again after an unstable
weight or a busy reply, and only before the settle deadline. "The weight didn't settle" is never
said before that deadline, and a round never waits for a weight to settle. Each attempt at pairing
draws 16 random bytes for its code.

Only tested:
- **That nothing is started over.** The limits on retries and on settling are proved for one weighing
  at a time. That the program doesn't then begin another, after a failure or in place of a sample's
  stable weight, is only tested. So is pairing again when a cached token is refused or runs out.
- **The HTTP client.** The proofs cover what it's asked to do, and what's done with its answers. It's
  asked to keep to its time limit, to send a token once, to follow no redirect, and to open a new
  connection for each request, so that no reply can pass for another's. That it obeys, and
  logs no token, is only tested.
- **Reading replies:** which are busy, how long they ask to wait, what each error means, the limit of
  64 KiB, and the weight and the lifetime in them. It's proved that only a 429 or a 503 is busy, for
  at most 60s.
- **Reading the list, the samples' lines and the options,** and weighing a name twice if it's listed
  twice. That includes that a request is one whole line, even if its file is saved over.
- **Signals:** that one is noticed in time, doesn't cut off the writing, and ends the program. A
  request that was already connecting when the program was suspended may still go out.
- **Timing:** the 500ms between asks and between polls, the last poll, that a wait isn't longer than
  was asked, and that a step isn't given up on early. One is, if its TLS handshake takes over 10s.
- **What's sent and printed:** a name's spelling in a path, each request's body with its code, the
  wording, the totals, a record's time, the CSV and the exit codes.
- **That a good balance gets weighed,** and which tokens are reused or dropped.

The tests use a scripted gateway, a plain model that predicts every request and result, injected
faults, and real sockets over http and https. Memory was measured by hand, and stayed under 4 MB over
60,000 samples, 30,000 different balances and 3 million bad requests from a pipe. A plain file of
500 MB took about 500 MB. The program has never been run against a real gateway.
