# Notes

## Open questions
- **What is the gateway's real API?** SPEC.md names the steps but gives no routes or formats, so this
  program defines its own. Only src/gateway.stet knows them.
- **Should tokens outlive a run?** Here they don't. Their expiry is measured on the monotonic clock,
  which means nothing to a later process, and a file of tokens would be one more place to leak them.
  So tokens are reused within a run, which can weigh the list many times.
- **How often should pairing restart?** SPEC.md sets no limit, but one dead balance would then hold
  up the report for ever. A balance fails after three attempts, unless the technician asks for more.
- **How long are the deadlines and the safety margin, and how large is the cache?** SPEC.md gives no
  numbers, so each is an option with a default.

## Rules that must always hold
1. A token is never sent after its expiry less the safety margin, on the client's monotonic clock.
2. A step that misses its deadline sends the pairing back to the first step, never to a middle one.
3. A balance is only asked for a weighing after its own final pairing step has succeeded.
4. A token never appears in the output or the logs.
5. The cache never holds more tokens than its limit, however large the lab is.
6. Every balance on the list is reported, with its own weight or with the reason that it has none.
