# Reviews

## 2027-01-07, at 8ba8a75
Two small bugs. Neither loses a weight, gives a wrong one or shows a token.

I ran the built program against a scripted gateway, over http and https. I tried about 40 forms of
busy reply at a step and at a weighing, and waits that meet a deadline, the margin or a signal. I
also tried damaged and odd replies, extreme options and lifetimes, odd names, labels and URLs, and
40,000 balances. Input was linked, appended to, emptied and piped from the program itself, and output
was closed or full.

### Bugs
**1. After Ctrl-Z and `kill %1`, it still sends a request, and may report a round that shouldn't have
begun.**
- Input: the list is A and B, with `--rounds 2 --pause 2s` and a good gateway. Send SIGSTOP during
  the pause, and 3s later SIGTERM and SIGCONT, as a shell's `kill` does to a stopped job.
- Right: nothing more is sent or printed. README.md says that it "sends nothing more", and that
  between rounds "it prints nothing more".
- Seen, three times of three: the gateway gets a weighing for A, and the program prints
  `Round 2 of 2`, with both balances as `FAILED: the run was interrupted`.
- The same signals let out one more poll while a confirmation is pending, with or without
  `--samples`. If A's weighing passes its deadline while stopped, they let out B's challenge.

**2. An error whose body is too large and slow is now a missed deadline, even with
`--busy-retries 0`.** The author's closing note mentions it.
- Input: the list is A, and its token step gets a 500 at once, with `Content-Length: 20971520` and a
  body that arrives at 1 MiB a second.
- Right: `A: FAILED to pair at the token step: the gateway responded with status 500`, at once, as
  at 1278b9a. The ticket says that any other error "is handled as today", and NOTES.md that a status
  counts even if the body is too large.
- Seen: it asks for three confirmations over 15s, and fails with `the deadline was missed, and no
  attempts are left`.
- With the list A, A and such a 401 to the second weighing, it fails with `the deadline was missed`.
  At 1278b9a it paired again and got the weight.

### For the owner to decide
I saw each of these. All may be as intended, but could hurt a user.
1. **Busy waits use up a step's deadline** (the open question in NOTES.md), and short ones add up.
   By default, three replies of `Retry-After: 2` at the token step cost a second confirmation. A
   challenge that always gets that reply is sent nine times, and the report blames the deadline and
   not the 503. With `--attempts 1`, one `Retry-After: 20` at the token step is waited out in full,
   and then the balance fails without a retry.
2. **A wait that isn't served is forgotten.** With `--samples` and `Retry-After: 30`, three queued
   samples for one balance sent three weighings within 3ms, and all failed. Also, if a busy reply's
   body stalls, it's a missed deadline: after `Retry-After: 30`, the challenge came again in 5s.
3. **Ctrl-C ends `tee` too.** In README.md's `| tee records.csv`, the request under way gets no
   record. With a list, the whole round's weights are lost. `tee -i` is meant for this.
4. **SIGHUP,** as from a closed terminal or a dropped ssh session, loses the round's weights.
5. **Input can be skipped in silence, with exit code 0.** A request that's appended to a plain file
   during the run gets no record. And a lone CR doesn't end a comment, so the list
   `A\n# Room 2\rB\rC\r` weighs only A.
6. **A reply that's sent twice can pass for the next step's.** When the challenge's 200 came again
   50ms later, the client took it for the confirmation and sent its code. It then failed at that step.
7. **Another balance's token is printed** if it's all digits and the gateway gives it as a weight.

### What's called proved
In a scratch copy, the claims of the affected functions were still proved after each of these slips.
The program has none of them, and README.md now says that these parts are only tested.
- A failed weighing, or a failed settling, is started once more with the same token, with no wait.
- Each sample is weighed twice, and the first weight is dropped.
- A 503 is never busy, and every wait is 0s.

## 2027-01-07, a second review, at 395b81a
One new bug, which is rare but can record a wrong weight. The code hasn't changed since the review
above, so its two bugs are still open.

I ran the built program against a scripted gateway, over http and https, where that review didn't
look. I tried LIST replaced, edited and cut short while in use, typing at a terminal, Ctrl-C to the
whole process group, and a killed TLS helper. I also tried Ctrl-Z during a slow connection or
handshake and at random moments, replies that were held for 130s, and 20 other kinds of reply, such
as chunked, interim and ended by a close. Memory and open files stayed level over 60,000 samples on
https, and over thousands of failures.

### Bugs
**1. If a file of samples is saved over during the run, a sample can get another balance's weight, or
a label that nobody gave, with exit code 0.** I only saw this with a file of over 4 KiB that's
rewritten in place, as by `cp` or `>`. Replacing it with `mv` does no harm.
- Input: `--samples q`, where q has the 400 lines `B-1⇥S-1001` to `B-1⇥S-1400`, and ⇥ is a tab. B-1
  gives 1.0000 and B-2 gives 2.0000. While B-1's confirmation is awaited, `cp` the next batch over q.
  That has the lines `B-2⇥S-2001` to `B-2⇥S-2400`.
- Right: each record is for a line of one batch or the other, or else the run stops with exit code 2,
  as it does when the file shrinks. Rule 8 in NOTES.md says that a weight is from the request's own
  balance, and README.md that a record "has that request's own balance and label".
- Seen, three times of three: record 373 is `TIME,B-1,S-2373,1.0000,token reused`, though S-2373 was
  only ever listed for B-2. There's no warning, and the exit code is 0.
- A small edit is enough. With the 600 lines `A⇥S-1001` to `A⇥S-1600`, change `S-1551` to `S-1551-b`
  during the first weighing. The last weight is then recorded for `S-160`, S-1600 gets no record, and
  the exit code is 0. The same happens with `--samples - < q`.

### For the owner to decide
I saw each of these. All may be as intended, but could hurt a user.
1. **Queued samples for one balance all get whatever is on its pan.** Three requests that were sent
   while a confirmation was awaited were weighed within 3ms, and all were recorded as good. NOTES.md
   allows this, but README.md doesn't warn against scanning ahead.
2. **Ctrl-Z at the wrong instant lets an expired token out at `fg`.** I suspended a run that weighs
   without a pause, for 4s at a random moment. In 9 tries of 320, a token that lasted 3s arrived after
   4s. No client can close that gap altogether, and a slow connection or handshake didn't widen it.
3. **A balance named `#1` is a comment.** The list `#1`, `#2`, `B-3` weighs only B-3, and the request
   `#1⇥S-1` gets no record. Both exit with 0.
4. **Two kinds of simple gateway can't be paired with,** and the reason given is a lost connection.
   One closes 20ms after each reply, without `Connection: close`. The other is on https, gives no
   `Content-Length`, and closes without TLS's close_notify.
5. **A cached token that gets 404 or 410 is kept.** If that's how a gateway says that it has forgotten
   a session, the balance fails until the token runs out, and isn't paired again.
6. **A confirmation in the last 500ms can be missed,** since no poll follows it. With
   `--confirmation-deadline 2s`, confirming after 1.6s failed all three attempts.
7. **After Ctrl-Z during a weighing, a record has the time of `fg`,** which was 8s late. After 11s, a
   weight that had come in 0.3s was dropped as a missed deadline.
