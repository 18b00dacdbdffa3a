# Reviews

## 2027-01-07, of 39a2fb4

One bug, which is slowness. I saw no wrong answer and no panic on input that the README allows.

### Bug: one long list and one wide rule take minutes to specialize

**Input.** The fact `ids` is the list of numbers from 0 to L - 1. There are two rules, and the second
has N comparisons:

```text
id not in ids => deny
id == 0 or id == 2 or id == 4 or … => allow
else => deny
```

The call is `rules.filter_for("allow", known, Store { fields: ["id"] })`, in a built program.

**Right answer.** A filter in seconds at most. The README says that a long list adds time "for each
rule after it, such as 10 to 50 ms for 100,000 items", and here one rule follows it. Each size is
within the README's limits, and the last two columns below show how little the job needs.

**What it did.**

| L | N | As above | Without the list | With the second rule as `id in [0, 2, 4, …]` |
|-|-|-|-|-|
| 100,000 | 1,000 | 3.3 s | 2 ms | 31 ms |
| 100,000 | 50,000 | 122 s | 88 ms | 50 ms |
| 1,000,000 | 3,000 | 167 s | 6 ms | 0.7 s |

For the first row, `effort: 0` takes just as long, and `specialize` takes 2.5 s. At that size, these
single rules are slow too:

- `id in ids and (id == 0 or id == 2 or …)` takes 1.7 s.
- `id in ids and ((id == 0 and t > 0) or (id == 2 and t > 1) or …)` takes 0.6 s.
- `id != 0 and id != 2 and … and id in ids` takes 0.9 s, but 45 ms with `id in ids` first.

### Gaps, for the owner to decide

The README or the notes allow each of these, but I tried them, and each could hurt a user.

- **A column of nearly the right type gives wrong rows, and `stet test` passes.**
  - With a `date` that's described as a `:timestamp`, `x > 1800000000` (08:00 on 2027-01-15) returns
    the row dated 2027-01-15. `x in [1799971200, 1900000000]` returns it in UTC, and not in Tokyo. A
    description has no type for dates, and the README doesn't warn of this.
  - With a `bigint` that's described as a `:smallint`, `x != 40000` returns the row that has 40000.
- **A time that's given as a text turns a refusal off.** With `now` as `"2027-01-15 08:00:00"`,
  `expires <= now => deny, else => allow` allows all 100,000 rows, where the number allows 2.
- **A visitor whose id is null owns every ownerless record,** since `owner == user.id` becomes
  `owner == null`.
- **`json.decode` drops an `unless` beside a rule's `when`,** so the rule allows everyone it matches.
- **Reading `infinity` as a `Moment?` fails the whole query.** The README's example reads `expires`
  that way, while the filter returns such rows as "never expires".
- **100 rules that each mention a list of 100,000 ids** took 9 s and 2.5 GB.
- **A condition with 150 levels of parentheses is parsed, but may not encode as JSON.**

### What else I tried

On a real PostgreSQL 15:

- 261 times from its whole range, with fractions, in both types of column, `timestamptz(0)` and
  `timestamp(3)`. I compared them with values and with columns, for both outcomes, in ten zones, most
  of them odd, under drawn date styles. The rows always matched `decide`.
- Reading a row's time as a fact, from 4714 BC to the year 19,000, in those zones and four styles.
- On 100,000 rows: 1,000 rules about times, 32,500 equalities on a time, and lists of 200,000 uuids,
  varchars and arrays. An index on a time was still used after five runs, and beside a comparison
  of two columns.
- A user's program whose table has only time columns, reading and updating through server/tables.
  Its `stet test` found each of six columns that were described as quite another kind.

With no database:

- About 50 odd conditions, as text and as JSON. The one surprise is that `"\ud800"` is read as
  U+FFFD, and not refused.
- Twelve shapes of rule with 20,000 parts, and two sets of 10,000 rules.
