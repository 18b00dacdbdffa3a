# Notes

## Open questions about the spec
- **May a database with `intarray` need its own descriptions?** Here it does, and the check against
  the schema refuses the usual two. With the extension, only `operator(pg_catalog.@>)` reaches a
  plain GIN index. Stet refuses that beside a table's rows, and in any program with a `plain` list
  or an owned table. So as the SQL of `:integer_array` it would break such programs that work today,
  even with no extension. Those that do have it get the right rows, but not from a plain index.

## Rules that must always hold
1. The remaining rules give the same outcome as my originals, however the other facts are filled in.
2. The remaining rules and the filters never mention a field that I supplied.
3. The store's part of a filter never excludes a record that should qualify.
4. A record passes both parts of a filter only if my rules give it the outcome that I chose.
5. The store is never asked for something that I said it can't do.
6. A fact that I forgot to give is never guessed.
7. The store is given all that it can run, both of my rules as I wrote them and of the tightened
   condition.
8. In every condition that's made from my rules, only comparisons are negated, and each has a field
   on its left.
9. Every call ends, and none panics on rules and facts that were read from text or JSON.
10. PostgreSQL returns a row just if the store's part is true of that row's values. So the rows that
    also pass the part afterward are exactly those that my rules give the outcome.
11. No value in my rules or facts can become SQL text, or make the database reject the query.
12. A program that makes no SQL needs no database and no permission.
13. A time column's value is its Unix time in seconds, rounded down, in every comparison.
14. The rows are the same whatever time zone the database or the connection is set to.
15. A time column's `infinity` is the greatest number, 9223372036854775807, and `-infinity` is the
    least. So `expires > now` holds of `infinity`, as it does in SQL.
16. If my statements pass the check against the schema, I get just the rows that my rules give the
    outcome, apart from the limits that the README names.
17. At the default effort, the time doesn't grow as a rule's choices multiplied by the length of a
    list that's mentioned once, or by another rule's choices.
18. Where I compare a column with a value, and every qualifying row has to meet that comparison, the
    column's index stays usable for it, in any order and whatever is said of other columns.

## Other rules that a user would notice
- A fact is null, true or false, a whole number of 64 bits, a text, or a list of those. There are no
  fractions, so give money in cents and times as a count.
- A comparison is true or false, and never SQL's "unknown", even with a null or two kinds of value.
  So `not (age < 18)` holds for a null age, and `age >= 18` doesn't. Null equals null, so
  `owner == user.id` holds of an ownerless record for a user whose id is null.
- Not every dead rule is removed, since finding them all can take exponential time. The search has a
  limit that the caller can raise, and a rule that it can't show to be dead is kept. So is a
  part that's too costly to show dead, and it counts toward PostgreSQL's limits.
- `effort` doesn't limit memory. A caller who raises it to a billion can use 1.5 GB on one rule of
  2,000 choices.
- A condition that's built in code has no limit on its depth. One that's nested many thousands deep
  can use up the memory or the stack. Adding 50,000 conditions to an "or" one level at a time takes
  20 s.
- A fact's list may have any length, but it's copied into each rule that mentions it, and is
  searched from its start for each record. With 100,000 ids, a filter from 100 such rules takes 2.5
  GB, and checking a million records afterward takes two minutes.
- Not every condition that `parse` accepts can be sent as JSON. `parse` refuses parentheses, lists
  and `not` that nest more than 200 deep, and JSON has room for about 250 levels of groups or lists.
  A result can be deeper than its rules, so one that's near either limit may fail to be encoded, or
  to be read back.
- Rules keep their order, but a later one may leave out what the earlier ones have settled. So a
  remaining rule isn't meant to be read alone.
- A rule that every remaining record matches becomes the default, and rules at the end that give the
  default's outcome are removed. To know which rule decided, put its name in its outcome.
- The store's part is the tightened condition, with the rules as they were written added unless a
  search shows that they'd exclude nothing more. So with several hundred rules, a thousand choices
  or little `effort`, it can say everything twice. `afterward` may repeat what the store has checked
  in other words.
- The store's part may end with comparisons that exclude nothing more, which are there for an index.
  They count toward PostgreSQL's limits, and `condition_for` leaves them out. `!=` and `not in` are
  never put back, since no index is promised for them.
- Showing that every row has to meet a comparison can take exponential time. So rule 18 always holds
  of one that's written on every way to the outcome, and of the others as far as a search of the
  store's part can afford.
- A record needs every field that's mentioned, even one that wouldn't change its answer.
- A field's name is only a name: `doc.owner` isn't looked up inside `doc`.
- Outcomes are compared by `==`. So no record gets the chosen outcome NaN, and a last rule that
  gives -0.0 is removed if the default is 0.0.
- A field that's supplied as a known fact has that value in the SQL too, even if it's also a column.
- Two fields may be given the same column.
- A filter with a list of more than 100 items is planned again at each run. Its SQL ends with an
  extra condition for that, which is always true.
- Toward the limit of 65,000 comparisons, a time's `==` may count twice and its `in` three times,
  since an index needs a lower and an upper bound.
