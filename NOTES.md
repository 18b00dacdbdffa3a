# Notes

## Rules that must always hold
1. The remaining rules give the same outcome as my originals, however the other facts are filled in.
2. The remaining rules and the filters never mention a field that I supplied.
3. A record passes both parts of a filter just if my rules give it the outcome that I chose. So the
   store's part never excludes a record that should qualify.
4. The store is given all that it can run, both of my rules as I wrote them and of the tightened
   condition, and nothing that I said it can't do.
5. A fact that I forgot to give is never guessed.
6. In every condition that's made from my rules, only comparisons are negated, and each has a field
   on its left.
7. Every call ends, and none panics on rules and facts that were read from text or JSON.
8. At the default effort, the time doesn't grow as a rule's choices multiplied by the length of a
   list that's mentioned once, or by another rule's choices.
9. A program that makes no SQL needs no database and no permission.
10. If my statements pass the check against the schema, PostgreSQL returns a row just if the store's
    part is true of that row's values, apart from the limits that the README names. So the rows that
    also pass the part afterward are exactly those that my rules give the outcome.
11. No value in my rules or facts can become SQL text, or make the database reject the query.
12. A time column's value is its Unix time in seconds, rounded down, in every comparison. Its
    `infinity` is the greatest number, 9223372036854775807, and `-infinity` is the least. The rows
    are the same whatever time zone the database or the connection is set to.
13. Where I compare a column with a value, and every qualifying row has to meet that comparison, the
    column's index stays usable for it, in any order and whatever is said of other columns. That's
    certain for a comparison that's written on every way to the outcome. For one that's only implied
    on some of them, it holds as far as a search of the store's part can afford.

## Other rules that a user would notice
- Rules keep their order, but a later one may leave out what the earlier ones have settled. So a
  remaining rule isn't meant to be read alone.
- A rule that every remaining record matches becomes the default, and rules at the end that give the
  default's outcome are removed. To know which rule decided, put its name in its outcome.
- If the store can't run all of the tightened condition, its part also has the rules as they were
  written, unless a search shows that they'd exclude nothing more. `afterward` may repeat what the
  store has checked in other words.
- The comparisons that are only there for an index come at the end of the store's part, and
  `condition_for` leaves them out. `!=` and `not in` are never put back, since no index is promised
  for them.
- A field's name is only a name: `doc.owner` isn't looked up inside `doc`.
- Outcomes are compared by `==`. So no record gets the chosen outcome NaN, and a last rule that
  gives -0.0 is removed if the default is 0.0.
- A field that's supplied as a known fact has that value in the SQL too, even if it's also a column.
- Two fields may be given the same column.
- A filter with a list of more than 100 items is planned again at each run. Its SQL ends with an
  extra condition for that, which is always true.
