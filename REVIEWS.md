# Reviews

## 2027-01-07, of 39a2fb4

One bug, which is slowness. I saw no wrong answer and no panic on input that the README allows.

### Bug: one long list and one wide rule take minutes to specialize

**Input.** The fact `ids` is the list of numbers from 0 to L - 1. There are two rules, and the second
has N comparisons:

```text
id not in ids => deny
id == 0 or id == 2 or id == 4 or … => allow
else => deny
```

The call is `rules.filter_for("allow", known, Store { fields: ["id"] })`, in a built program.

**Right answer.** A filter in seconds at most. The README says that a long list adds time "for each
rule after it, such as 10 to 50 ms for 100,000 items", and here one rule follows it. Each size is
within the README's limits, and the last two columns below show how little the job needs.

**What it did.**

| L | N | As above | Without the list | With the second rule as `id in [0, 2, 4, …]` |
|-|-|-|-|-|
| 100,000 | 1,000 | 3.3 s | 2 ms | 31 ms |
| 100,000 | 50,000 | 122 s | 88 ms | 50 ms |
| 1,000,000 | 3,000 | 167 s | 6 ms | 0.7 s |

For the first row, `effort: 0` takes just as long, and `specialize` takes 2.5 s. At that size, these
single rules are slow too:

- `id in ids and (id == 0 or id == 2 or …)` takes 1.7 s.
- `id in ids and ((id == 0 and t > 0) or (id == 2 and t > 1) or …)` takes 0.6 s.
- `id != 0 and id != 2 and … and id in ids` takes 0.9 s, but 45 ms with `id in ids` first.

### Gaps, for the owner to decide

The README or the notes allow each of these, but I tried them, and each could hurt a user.

- **A column of nearly the right type gives wrong rows, and `stet test` passes.**
  - With a `date` that's described as a `:timestamp`, `x > 1800000000` (08:00 on 2027-01-15) returns
    the row dated 2027-01-15. `x in [1799971200, 1900000000]` returns it in UTC, and not in Tokyo. A
    description has no type for dates, and the README doesn't warn of this.
  - With a `bigint` that's described as a `:smallint`, `x != 40000` returns the row that has 40000.
- **A time that's given as a text turns a refusal off.** With `now` as `"2027-01-15 08:00:00"`,
  `expires <= now => deny, else => allow` allows all 100,000 rows, where the number allows 2.
- **A visitor whose id is null owns every ownerless record,** since `owner == user.id` becomes
  `owner == null`.
- **`json.decode` drops an `unless` beside a rule's `when`,** so the rule allows everyone it matches.
- **Reading `infinity` as a `Moment?` fails the whole query.** The README's example reads `expires`
  that way, while the filter returns such rows as "never expires".
- **100 rules that each mention a list of 100,000 ids** took 9 s and 2.5 GB.
- **A condition with 150 levels of parentheses is parsed, but may not encode as JSON.**

### What else I tried

On a real PostgreSQL 15:

- 261 times from its whole range, with fractions, in both types of column, `timestamptz(0)` and
  `timestamp(3)`. I compared them with values and with columns, for both outcomes, in ten zones, most
  of them odd, under drawn date styles. The rows always matched `decide`.
- Reading a row's time as a fact, from 4714 BC to the year 19,000, in those zones and four styles.
- On 100,000 rows: 1,000 rules about times, 32,500 equalities on a time, and lists of 200,000 uuids,
  varchars and arrays. An index on a time was still used after five runs, and beside a comparison
  of two columns.
- A user's program whose table has only time columns, reading and updating through server/tables.
  Its `stet test` found each of six columns that were described as quite another kind.

With no database:

- About 50 odd conditions, as text and as JSON. The one surprise is that `"\ud800"` is read as
  U+FFFD, and not refused.
- Twelve shapes of rule with 20,000 parts, and two sets of 10,000 rules.

## 2027-01-07, a second look, of 0a74fb4

Two new bugs, both on PostgreSQL: a query that's rejected, and an index that isn't used. The slowness
above is still open, and has a new input. I saw no wrong row and no panic.

### Bug: `contains` is rejected in a database that has the extension `intarray`

**Input.** Run `create extension intarray`, which comes with PostgreSQL and needs no superuser. A
table of 100,000 rows has `ii integer[]`, with a plain GIN index, and `ss smallint[]`. They're
described as `:integer_array` and `:smallint_array`. Row n has `{n}` in `ii`, but row 5 has
`{5,null}`. The one rule is `ii contains 7 => allow`.

**Right answer.** Row 7, found by the index, as it is without the extension. The README says that
"any column or item may be null" and that a GIN index serves `contains`, and it rules out no
extension.

**What it did.**

- The whole query failed with 22004. So did `not (ii contains 7)`. One row with a null item is
  enough, and `stet check --sql` passes with the extension in the migrations.
- With no null item it found row 7, but scanned the whole table.
- `ss contains 5` failed with 42725, "operator is not unique". `stet check --sql` does find this one
  if the extension is in the migrations, and then refuses any statement with that table's filter.

A `bigint[]` column isn't affected.

### Bug: a limit on an indexed column is dropped, and the whole table is scanned

**Input.** A table of 100,000 rows has `created` (timestamptz) and `expires` (timestamp), with an
ordinary index on `expires` alone. `now` is 1800000000, and four rows meet `expires > now`. The one
rule is:

```text
expires > now and expires > created and created > now => allow
```

**Right answer.** Three rows, found by the index. The ticket says that an ordering against a number
"must be able to use an ordinary index on the column", and the README says that one serves it.

**What it did.** It found the three rows by scanning the whole table. `in_store` is
`expires > created and created > 1800000000`, without the limit on `expires`. On five million rows
that took 115 ms. The same comparisons in the order
`expires > now and created > now and created < expires` use the index, and took 7 ms.

It isn't only times. With an index on the bigint `a` alone, `a in [7, 8] and a == b and b in [7, 8]`
becomes `a == b and b in [7, 8]`, and scans the whole table too.

### The slowness above doesn't need a list

With N comparisons of `id` in the first rule and N choices in the second, `filter_for` took 0.5 s for
N = 2,000, 7.6 s for 8,000 and 56 s for 20,000. The store has all three fields.

```text
id == 0 or id == 1 or … => deny
(id == parent and team == 0) or (id == parent and team == 1) or … => allow
```

With the second rule as `id == parent and (team == 0 or team == 1 or …)`, 20,000 take 79 ms.

### Gaps, for the owner to decide

- **Some lists of bigints are very slow in PostgreSQL itself.** `a not in ids` took 57 s on 100,000
  rows, where the ids were `n * 4294967297` for n below 200,000. With `n * 2^40` it took 0.1 s. A
  million ids of the form `tenant * 2^32 + n` took 3.6 s. It matters if strangers can choose the ids.
- **A wide "or" of `contains` may not use the GIN index.** With 1,000 of them PostgreSQL chose to
  scan the 100,000 rows, which took 2.5 s, and with 16,000 it took 25 s.

### What else I tried

On a real PostgreSQL 15:

- 5,000 drawn rule sets against a model of my own, on 300 rows of every type but times. The texts
  looked like arrays, JSON, SQL or escapes, or had odd characters. Half ran with eleven other
  extensions installed, such as `citext`, `hstore` and `pg_trgm`. The rows always matched.
- Ten million ids, a million texts, 500,000 uuids, a text of 100 MB, and lists full of repeats.
- Up to 1,000 rules with a list of 100 items each, run eight times. None slowed after its fifth run.
- 1,000 rules for 300 different users on one connection. Prepared statements didn't pile up.
- A server whose table has owners and 67 described columns, paging and updating with a filter. A
  member reached only their own row. In a test, one rule of 60,000 comparisons used up the request's
  CPU limit, though `filter_for` takes 0.1 s on it in a built program.

With no database, I timed 23 shapes of wide rule, most of them for a store that lacks a field.
