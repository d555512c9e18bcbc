# Reviews

## 2027-01-07, at 8ba8a75
Two small bugs. Neither loses a weight, gives a wrong one or shows a token.

I ran the built program against a scripted gateway, over http and https. I tried about 40 forms of
busy reply at a step and at a weighing, and waits that meet a deadline, the margin or a signal. I
also tried damaged and odd replies, extreme options and lifetimes, odd names, labels and URLs, and
40,000 balances. Input was linked, appended to, emptied and piped from the program itself, and output
was closed or full.

### Bugs
**1. After Ctrl-Z and `kill %1`, it still sends a request, and may report a round that shouldn't have
begun.**
- Input: the list is A and B, with `--rounds 2 --pause 2s` and a good gateway. Send SIGSTOP during
  the pause, and 3s later SIGTERM and SIGCONT, as a shell's `kill` does to a stopped job.
- Right: nothing more is sent or printed. README.md says that it "sends nothing more", and that
  between rounds "it prints nothing more".
- Seen, three times of three: the gateway gets a weighing for A, and the program prints
  `Round 2 of 2`, with both balances as `FAILED: the run was interrupted`.
- The same signals let out one more poll while a confirmation is pending, with or without
  `--samples`. If A's weighing passes its deadline while stopped, they let out B's challenge.

**2. An error whose body is too large and slow is now a missed deadline, even with
`--busy-retries 0`.** The author's closing note mentions it.
- Input: the list is A, and its token step gets a 500 at once, with `Content-Length: 20971520` and a
  body that arrives at 1 MiB a second.
- Right: `A: FAILED to pair at the token step: the gateway responded with status 500`, at once, as
  at 1278b9a. The ticket says that any other error "is handled as today", and NOTES.md that a status
  counts even if the body is too large.
- Seen: it asks for three confirmations over 15s, and fails with `the deadline was missed, and no
  attempts are left`.
- With the list A, A and such a 401 to the second weighing, it fails with `the deadline was missed`.
  At 1278b9a it paired again and got the weight.

### For the owner to decide
I saw each of these. All may be as intended, but could hurt a user.
1. **Busy waits use up a step's deadline** (the open question in NOTES.md), and short ones add up.
   By default, three replies of `Retry-After: 2` at the token step cost a second confirmation. A
   challenge that always gets that reply is sent nine times, and the report blames the deadline and
   not the 503. With `--attempts 1`, one `Retry-After: 20` at the token step is waited out in full,
   and then the balance fails without a retry.
2. **A wait that isn't served is forgotten.** With `--samples` and `Retry-After: 30`, three queued
   samples for one balance sent three weighings within 3ms, and all failed. Also, if a busy reply's
   body stalls, it's a missed deadline: after `Retry-After: 30`, the challenge came again in 5s.
3. **Ctrl-C ends `tee` too.** In README.md's `| tee records.csv`, the request under way gets no
   record. With a list, the whole round's weights are lost. `tee -i` is meant for this.
4. **SIGHUP,** as from a closed terminal or a dropped ssh session, loses the round's weights.
5. **Input can be skipped in silence, with exit code 0.** A request that's appended to a plain file
   during the run gets no record. And a lone CR doesn't end a comment, so the list
   `A\n# Room 2\rB\rC\r` weighs only A.
6. **A reply that's sent twice can pass for the next step's.** When the challenge's 200 came again
   50ms later, the client took it for the confirmation and sent its code. It then failed at that step.
7. **Another balance's token is printed** if it's all digits and the gateway gives it as a weight.

### What's called proved
In a scratch copy, the claims of the affected functions were still proved after each of these slips.
The program has none of them, and README.md now says that these parts are only tested.
- A failed weighing, or a failed settling, is started once more with the same token, with no wait.
- Each sample is weighed twice, and the first weight is dropped.
- A 503 is never busy, and every wait is 0s.
