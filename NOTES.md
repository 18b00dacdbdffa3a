# Notes

## Open questions about the spec
- **Which values can a fact have?** The spec doesn't say. Here they're null, true or false, a whole
  number of 64 bits, a text, or a list of those. There are no fractions, so give money in cents and
  times as a count.
- **What does a comparison with null, or of two kinds of value, give?** Here it's true or false, and
  never SQL's "unknown". So `not (age < 18)` holds for a null age, and `age >= 18` doesn't.
  Null equals null, so `owner == user.id` holds of an ownerless record for a user whose id is null.
- **Must every dead rule be removed?** Finding them all can take exponential time. Here the search
  has a limit that the caller can raise, and a rule that it can't show to be dead is kept.
- **Should a condition that's built in code have a limit on its depth?** Here it has none, since a
  limit would give every call a new way to fail. One that's nested many thousands deep can use up the
  memory or the stack. Adding 50,000 conditions to an "or" one level at a time took 20 s.
- **Should `effort` limit memory too?** Here it doesn't. A caller who raises it to a billion can use
  1.5 GB on one rule of 2,000 choices.
- **How long can a fact's list be?** Here a list is copied into each rule that mentions it, and is
  searched from its start for each record. With 100,000 ids, a filter from 100 such rules took
  2.5 GB, and checking a million records afterward would take two minutes. Sharing lists and
  indexing them would mend both, but would change the public `Value`.
- **Must every condition that `parse` accepts be sendable as JSON?** Here one that's near the limit
  on nesting fails to be encoded. A lower limit in `parse` would refuse it at the start instead.

## Rules that must always hold
1. The remaining rules give the same outcome as my originals, however the other facts are filled in.
2. The remaining rules and the filters never mention a field that I supplied.
3. The store's part of a filter never excludes a record that should qualify.
4. A record passes both parts of a filter only if my rules give it the outcome that I chose.
5. The store is never asked for something that I said it can't do.
6. A fact that I forgot to give is never guessed.
7. The store is given all that it can run, both of my rules as I wrote them and of the tightened
   condition.
8. In every condition that's made from my rules, only comparisons are negated, and each has a field
   on its left.
9. Every call ends, and none panics on rules and facts that were read from text or JSON.

## Other rules that a user would notice
- Rules keep their order, but a later one may leave out what the earlier ones have settled. So a
  remaining rule isn't meant to be read alone.
- A rule that every remaining record matches becomes the default, and rules at the end that give the
  default's outcome are removed. To know which rule decided, put its name in its outcome.
- The store's part is the tightened condition, with the rules as they were written added unless a
  search shows that they'd exclude nothing more. So with several hundred rules or little `effort`,
  it can say everything twice. `afterward` may repeat what the store has checked in other words.
- A record needs every field that's mentioned, even one that wouldn't change its answer.
- A field's name is only a name: `doc.owner` isn't looked up inside `doc`.
- `parse` refuses parentheses, lists and `not` that nest more than 200 deep. JSON has room for about
  250 levels of groups or lists. A result can be deeper than its rules, so one that's near either
  limit may fail to be encoded, or to be read back.
- Outcomes are compared by `==`. So no record gets the chosen outcome NaN, and a last rule that gives
  -0.0 is removed if the default is 0.0.
