# pair-balances
Pairs a lab's balances through their gateway, fetches a weighing from each, and prints which paired,
which failed, and why. Tokens are kept in memory, and reused in later rounds until they near expiry.

## Running it
Build it with `stet release -o out/pair-balances`, and keep the files in out/ together.

    printf 'B-1\nB-2\n' > balances.txt
    export GATEWAY_URL=https://gateway.lab.example
    out/pair-balances balances.txt
    out/pair-balances balances.txt --rounds 3 --pause 30s

The list has one name on each line, and `-` reads it from standard input. Blank lines and lines that
begin with # are skipped. Standard error says which display to go to, and the report looks like this:

    B-1: paired, 12.3450 g
    B-2: FAILED to pair at the code step: the code was rejected
    1 weighed (1 paired, 0 reused), 1 failed

`--help` lists the options for each deadline, the number of attempts (3), the safety margin (10s) and
the cache's size (256). The exit code is 0 if every weighing was fetched, 1 if any wasn't, 2 for a bad
list, option or GATEWAY_URL, and 3 if the report couldn't be written.

## The gateway's API
Each path begins with `/balances/NAME`. GATEWAY_URL has to be https, unless it's on this machine.

| Request | Sends | Reply | Default deadline |
|-|-|-|-|
| `POST /challenge` | `{}` | `{"challenge":"c1"}` | 5s |
| `POST /confirmation` | `{"challenge":"c1"}` | 200 once confirmed, or 202 to be asked again in 500ms | 60s in all |
| `POST /code` | `{"challenge":"c1","code":"OURS"}`, with a random code | `{"code":"THEIRS"}` | 10s |
| `POST /token` | `{"challenge":"c1","code":"THEIRS"}` | `{"token":"…","lifetime_seconds":900}` | 5s |
| `GET /weighing` | `Authorization: Bearer TOKEN` | `{"grams":"12.3450","stable":true}` | 10s |

401 and 403 are refusals, 404 is an unknown balance, and 408, 410 and 504 count as a missed deadline.

## What's proved and what's tested
Proved:
- A request with a token only starts if the clock shows time left before the token's expiry less the
  margin, and its time limit is no more than that time. That the HTTP client then sends nothing
  after the limit is only tested.
- Every attempt at pairing begins at the first step, and takes each later step only once the one
  before it has succeeded. A step that's found to be late starts a new attempt, until none are left.
  Noticing that it's late is only tested.
- A balance is only asked for a weighing with a token that its own final step returned. For a cached
  token this also rests on the compiler, which lets only the pairing module make a session.
- The cache never holds more tokens than its size, and never gives one balance another's token.
- A round has a result for each name on the list, in order.

The compiler refuses to print or log a sealed token, and only one function can unseal it, to make the
request's header. That a token doesn't leak from the gateway's raw reply is only tested.

The rest is only tested, against a scripted gateway, under injected faults, and over a real socket:
reusing tokens, reading the list, the options and the replies, and the report's weights and reasons.
