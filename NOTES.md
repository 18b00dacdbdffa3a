# Notes

## Open questions about the spec
- **Which values can a fact have?** The spec doesn't say. Here they're null, true or false, a whole
  number of 64 bits, a text, or a list of those. There are no fractions, so give money in cents and
  times as a count.
- **What does a comparison with null, or of two kinds of value, give?** Here it's true or false, and
  never SQL's "unknown". So `not (age < 18)` holds for a null age, and `age >= 18` doesn't.
- **Must every dead rule be removed?** Finding them all can take exponential time. Here the search
  has a limit that the caller can raise, and a rule that it can't show to be dead is kept.

## Rules that must always hold
1. The remaining rules give the same outcome as my originals, however the other facts are filled in.
2. The remaining rules and the filters never mention a field that I supplied.
3. The store's part of a filter never excludes a record that should qualify.
4. A record passes both parts of a filter only if my rules give it the outcome that I chose.
5. The store is never asked for something that I said it can't do.
6. A fact that I forgot to give is never guessed.
