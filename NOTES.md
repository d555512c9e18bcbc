# Notes

## Rules that must always hold
1. A token is never sent after its expiry less the safety margin, on the client's monotonic clock.
2. A step that misses its deadline sends the pairing back to the first step, never to a middle one.
3. A balance is only weighed after the gateway has answered each of its own pairing steps with 200.
4. A token never appears in the output or the logs, even as a weight.
5. The cache never holds more tokens than its limit, however large the lab is.
6. Each round that begins reports every balance on the list, with its own weight or with the reason
   that it has none. An interruption never loses a weight that was fetched.
7. With `--samples`, every request that's started gets exactly one record, in order, even if the run
   is interrupted. Its balance and label come from one whole line that the technician gave. A weight
   in it is a stable one, which that balance gave after the request was read.
8. A request that got a busy reply is never sent again before its wait is over, nor more often than
   `--busy-retries` allows.
9. One request's reply never passes for another's. Whatever a gateway does with a connection after a
   whole reply doesn't affect a later request.

## Other rules

### Reading LIST
- Blanks include no-break spaces. A line ends at a line break, a byte-order mark or the end of the
  input, so files from a Windows editor can be joined. Only line breaks count toward a line number.
- A list is refused if it has no names, or isn't UTF-8. With `--samples`, a line that isn't UTF-8 is
  a bad request, even if it's a comment.
- A request is split at its first tab, so more tabs before the label are blanks. A label's control
  characters are those of Unicode's category Cc.
- A folder is a LIST that can't be opened.
- A plain file that's overwritten or shortened in the moment that it's being read is refused, with
  exit code 2. So is one that's added to then, if it's standard input and was partly read or is open
  for writing too.

### Rounds and pairing
- Balances are visited one at a time. Those with a live token go first, but the report keeps the
  list's order, and is printed at the end of each round.
- Only a missed deadline restarts pairing. Any other failure, such as a rejected code, a 500 or a
  lost connection, fails that balance until it next comes up on the list or in a round. A request is
  never repeated for a lost connection.
- The client's code is 32 hex digits.

### Tokens
- A token's lifetime counts from when it was first asked for, ahead of any busy wait, and not from
  when it arrived.
- `--margin 0s` is allowed, though a token that's sent in time may then arrive after its expiry.
- A weighing is given up when its token reaches the margin, even if its own deadline is later.
- If a cached token is refused or runs out during a weighing, the balance is paired again at once.
  If that happens to a new token, the balance fails. Other failures keep the token.
- A cache that's full of live tokens drops the one that was used longest ago. A token that has run
  out or been refused never costs a live one its place.

### Replies
- A body is too large once more than 64 KiB has arrived, whatever length it announces, and the rest
  isn't waited for. Such an error is judged by its status and `Retry-After`. Such a 200, or a
  confirmation's 202, is a reply that couldn't be read. A body that stalls within the limit is a
  missed deadline.
- A busy reply's `Retry-After` counts even if its body is cut off.
- A weight is printed with the digits that the balance gave. In a round, an unstable one is marked
  "(unstable)", and still counts as fetched. No other text from the gateway is ever printed.

### Settling a sample
- If the next ask would be too late, the request still lasts until its settle deadline.
- If a token reaches its margin and settling runs out of time after an unstable weight, the earlier
  of the two decides what happens. After a busy reply, the settle deadline does. An ask that's under
  way at the settle deadline counts even if its token is refused or runs out, so a cached token is
  then still replaced.
- A bad request counts as a failed one for the exit code.

### Signals
- A request whose reply is still arriving at Ctrl-C or SIGTERM is interrupted, whatever its status.
- An interrupted run waits 10s for output that nobody is reading, and then loses what's unwritten. A
  full standard error can delay the output by about 7s of those, and let one more request out.
- A second Ctrl-C, 200ms or more after the first, ends the program without waiting for its report to
  be read. Any other signal ends it with no report.
- A SIGINT that was ignored at start-up, as it is in a script's background job, stays ignored.
