# residual

This Stet package specializes ordered rules to the facts that you already know. A server knows who's
asking, while only the database knows each of a million records. You give the package your rules and
what you know of the user, and it returns a filter that finds the records with the outcome that you
want, such as those that the user may read.

A filter has two parts. The store runs the first, and you check the second on each record that the
store returns. If the store is PostgreSQL, the package writes the SQL. It can also return just the
rules that remain, for you to run wherever the other facts live.

## Making a filter

Add the package to your program with `stet add DIR local/residual`, where DIR is this folder. Then
put this in src/main.stet, and run it with `stet run`.

```stet
import local/residual { Facts, Rule, RuleSet, Store, parse }

fn main() {
  // The first rule that matches gives the outcome, which can be a type of your own.
  rules = RuleSet<Text> {
    rules: [
      Rule { when: parse(`user.role == "admin"`), outcome: "allow" },
      Rule { when: parse("on_hold == true"), outcome: "deny" },
      Rule { when: parse("level > user.clearance"), outcome: "deny" },
      Rule { when: parse("level > 3 or (team in user.teams and level >= 0)"), outcome: "allow" },
    ],
    otherwise: "deny",
  }

  user: Facts = Map.of_pairs([
    ("user.role", :text("staff")),
    ("user.clearance", :number(2)),
    ("user.teams", :list([:text("web")])),
  ])

  Console.print("{rules.specialize(user)}")

  filter = rules.filter_for("allow", user, Store { fields: ["team", "level"] })
  Console.print("in the store: {filter.in_store}")
  Console.print("afterward: {filter.afterward}")

  // Always check this part on each record that the store returns.
  record: Facts = Map.of_pairs([("on_hold", :flag(false))])
  Console.print("may read: {filter.afterward.holds(record)}")
}
```

It prints the rules that remain, the filter's two parts, and the answer for one record.

```text
on_hold == true => deny
level > 2 => deny
team == "web" and level >= 0 => allow
else => deny
in the store: level <= 2 and team == "web" and level >= 0
afterward: on_hold != true
may read: true
```

There's a longer example in this folder, which you can run with `stet run demo/main.stet`.

## Running a filter in PostgreSQL

Run `stet add sql` if your program has no database yet, and write `may use Sql` below this package's
entry in package.stet. A program that doesn't import `local/residual/postgres` needs neither. Then
say which column has each field, and put the filter in a statement of your own.

```stet
import local/residual { Facts, Rule, RuleSet, parse }
import local/residual/postgres { Table }
import server/db { Db }
import settings
import sql

type Library {}

Library is db.Schema {
  steps = [
    db.step(
      "create_document",
      """
        create table document (
          id bigint primary key, title text not null,
          owner_id bigint, level smallint, team text, shared_with bigint[])
        """,
    ),
  ]
}

// Give each table a type of its own.
type Documents {}

fn documents() -> Table<Documents> {
  Table.new([
    ("owner", :bigint("d.owner_id")),
    ("level", :smallint("level")),
    ("team", :text("team")),
    ("shared_with", :bigint_array("shared_with")),
  ])
}

fn access_rules() -> RuleSet<Text> {
  RuleSet {
    rules: [
      Rule { when: parse("on_hold == true"), outcome: "deny" },
      Rule { when: parse("owner == user.id"), outcome: "allow" },
      Rule { when: parse("level > user.clearance"), outcome: "deny" },
      Rule { when: parse("team in user.teams or shared_with contains user.id"), outcome: "allow" },
    ],
    otherwise: "deny",
  }
}

data Document is sql.Row { id: Int, title: Text }

// `on_hold` is no column, since only another service knows which documents are held.
fn readable_titles(user: Facts, after_id: Int, held: Set<Int>) -> List<Text> {
  filter = documents().filter_for(access_rules(), "allow", user)
  rows = db.all<Document>(
    "select id, title from document d where id > {after_id} and {filter.sql} order by id"
  )

  // Always check this part on each row. It needs the fields in `filter.afterward.fields()`.
  rows
    .filter(row => filter.afterward.holds(Map.of_pairs([("on_hold", :flag(held.has(row.id)))])))
    .map(row => row.title)
}

fn main() {
  url = settings.postgres("DATABASE_URL") else fail settings.invalid("DATABASE_URL", "is required")
  var database = db.open(url.with_setting("jit", "off"), db.all_serializable())  // See Limits.
  database.migrate<Library>()

  user: Facts = Map.of_pairs([
    ("user.id", :number(7)),
    ("user.clearance", :number(2)),
    ("user.teams", :list([:text("web"), :text("ops")])),
  ])

  with Db = database { Console.print("{readable_titles(user, 0, Set.of([2]))}") }
}
```

## What's proved

The compiler proves these for all rules, facts and stores. They're about the rules and conditions
that the package returns. Which rows the SQL finds is only tested.

- However the other facts are filled in, the remaining rules give the same outcome as the originals,
  or one that's `==` to it. There are never more rules than you gave.
- A record passes both parts of a filter just if the rules give it the chosen outcome, so the
  store's part never excludes a record that should qualify. The single condition from
  `condition_for` holds of just the same records.
- The remaining rules, the single condition and both parts of a filter mention no field that was
  supplied, and none that the originals didn't. They all have the form that's described under
  [Other stores](#other-stores).
- The store's part uses only what the `Store` says it can do. If that covers all that
  `condition_for` returns, nothing is left to check afterward.
- The store gets all that it can run of two conditions: the one from `condition_for`, and your rules
  joined into one, with the facts filled in and nothing tightened. A record passes the store's part
  just if it meets both, when each piece that the store can't run is taken as true.
- If `afterward` is parts joined by `and`, the store couldn't have run any one of them whole.
- `decide` and `holds` fail just if the record lacks a field that's mentioned, and `fields` lists
  just those fields.
- A comparison means what's described under [Conditions](#conditions), for any two values.
- Every call in the two tables below ends, and so does printing a condition. None panics, unless it
  runs out of stack or memory.
- A table's description is refused just if it gives a field twice.
- All of the above holds of a table's `in_store` and `afterward`. If every open field is a column,
  nothing is left afterward.
- A comparison with a value that doesn't fit its column, such as a `:smallint` with 40000, is
  replaced by one that PostgreSQL accepts, and that has the same answer for every value of the
  column. This takes a time as its number. Turning a number into a time or back is only tested, and
  so is comparing two columns in SQL.

The proofs cover six kinds of outcome. For a type of your own, see
[Where the proofs stop](#where-the-proofs-stop).

## What's only tested

These are tested on a real PostgreSQL 15, which `stet test` starts:

- PostgreSQL returns a row just if `in_store` is true of it, and rejects no value. The tests try
  every operator, negated and not, between every two types of column, and between each type and
  dozens of awkward values. They also try random rule sets. Times are tried in three zones, with
  fractions of a second and at both ends of PostgreSQL's range. Comparisons are tried again with
  nine extensions installed, including `intarray`.
- Values stay out of the SQL text. It's only made from string literals, which Stet's compiler
  enforces.
- The check against the schema accepts just the descriptions that are named
  [below](#tables-in-postgresql), and those give the right rows. Every description is tried on about
  40 types of column.
- Indexes are used on a table of 100,000 rows. Lists of 200,000 items run on that table, and so does
  a filter from 1,000 rules, with `jit` off.
- A condition at the limit on comparisons or on nesting runs, and one beyond it is `TooLarge`. The
  limit on megabytes was only run by hand.

These are tested with no database:

- Conditions are read and written correctly as text, and rule sets and filters as JSON.
- Joining your rules into one condition keeps each comparison that the store can run within its
  reach. A slip there would make the store return more records, and `afterward` would remove them.
- The store's part has the comparisons that an index needs. A slip there would make a query slower,
  and change no rows.
- Dead rules are removed. Where fields are only compared with numbers, tests of 100 overlapping
  rules find none left.
- Long lists and rules with thousands of choices are specialized in good time.

`stet test --scripts` also runs each example on this page, just as it's shown.

## Calls

| Call | What it gives |
|-|-|
| `parse(text)` | A `Condition`. You can also build one from its cases. |
| `rules.specialize(known)` | The rules that remain. You can specialize those again as more becomes known. |
| `rules.condition_for(outcome, known)` | One condition, which holds of just the records with that outcome. |
| `rules.filter_for(outcome, known, store)` | That condition in two parts, `in_store` and `afterward`. |
| `rules.decide(record)`, `condition.holds(record)` | The answer for one record. They fail with `MissingFact` if it lacks a field that's mentioned, even one that wouldn't change the answer. |
| `rules.fields()`, `condition.fields()` | The fields that a record needs. |

A `Store` lists its `fields`. If it can't do everything, narrow its `operators`, or turn off
`can_compare_fields`, `can_negate` or `can_or`. Rule sets, conditions and filters can be printed,
and sent as JSON with `json.encode_deep`. Read them with `json.decode_strict`, since `json.decode`
skips a name that it doesn't know, such as an `unless` beside a rule's `when`.

## Conditions

A comparison has a field or a value on each side of `==`, `!=`, `<`, `<=`, `>`, `>=`, `in`, `not in`
or `contains`. Join comparisons with `not`, `and`, `or` and parentheses. A value is `null`, `true`,
`false`, a whole number, a text as in JSON, or a list such as `[1, "a"]`. A field is a name such as
`doc.owner`, or any other in quotes, as in `$"first name"`. Pass outside values as facts, and never
paste them into a condition's text.

- A number has 64 bits. There are no fractions, so give money in cents and times as a count.
- A field that's left out of `known` stays open. To say that it has no value, give it as null.
- `==` compares any two values, and **null equals null.** So if a visitor's id can be null, write
  `owner == user.id and owner != null`.
- `<`, `<=`, `>` and `>=` compare two numbers, or two texts by their bytes. They're false otherwise.
- `in` and `contains` ask about the items of a list, and are false if there's no list.
- A comparison is true or false, and never SQL's "unknown". `not` turns false into true, so
  `not (level > 2)` and `level != 2` both hold of a null level, while `level <= 2` doesn't.

## Other stores

To make a query for a store other than PostgreSQL, walk the cases of `filter.in_store`, or of any
other condition that's returned by `specialize`, `condition_for` or `filter_for`. Only comparisons
are negated, and each has a field on its left. A group has at least two parts, none of which is a
constant or a group of its own kind.

Your query has to mean what's described above. In SQL, write a negation as
`(level > ?) IS NOT TRUE`, since `NOT` drops the rows with nulls. Use `IS NOT DISTINCT FROM` where
`==` or `in` may have a null on both sides, and compare texts by a binary collation.

## Tables in PostgreSQL

| Call | What it gives |
|-|-|
| `Table.new(fields)` | A table's description. It fails with `RepeatedField` if a field is given twice. |
| `table.filter_for(rules, outcome, known)` | `sql` for your statement, the condition `in_store` that it stands for, and `afterward`. It fails with `TooLarge` beyond the [limits](#the-size-of-a-query). |
| `table.store()` | The `Store` that the filter is split for, which has the table's fields and can do everything. |

If every open field is a column, `afterward` is `true`, so the database can count and page by
itself.

- **A column** is `:smallint`, `:integer`, `:bigint`, `:boolean`, `:text`, `:varchar` or `:uuid`, or
  an array of one of those, such as `:uuid_array`, or a [time](#times), which is `:timestamptz` or
  `:timestamp`. Write its name as your statement would, in a string literal. Any column or item may
  be null. A uuid's value is its text, in lower case with hyphens.
- **Give each column its exact type, and run `stet test` or `stet check --sql`.** Those check your
  statements against the schema, and refuse a wrong name or a type that would give wrong rows, such
  as a `bigint` or a `numeric` that's called an `:integer`, a `date` that's called a time, or a
  `char(n)` or a `citext` that's called a `:text`. They accept a domain as its base type, a narrower
  integer as a wider one, text and varchar as each other, and either time as the other, since those
  give the right rows. For what they can't find, see [Limits](#limits).
- **`filter.sql` is a `sql.Fragment`,** which brings its own brackets and values. It means what
  [Conditions](#conditions) describes, even for a value that the column could never hold. For a row
  that fails, it may be null and not false. So to negate it, write `{filter.sql} is not true`.
- **An ordinary index** serves `==` with a value and `in` with a list, on numbers, times, texts and
  uuids, and the ordering of a number or a time against a number, negated or not. For a list of
  times, it reads all that lie between the earliest and the latest. A GIN index serves `contains`
  with a value other than null.
- **A comparison with a value that every row has to meet stays within its index's reach,** even if
  it follows from what's said of other columns. That's so for any that's written on every way to the
  outcome. One that's only implied on some ways is found by a search, as far as `effort` allows.

### With `intarray`

The extension `intarray` replaces the operator that `contains` uses on arrays of integers and of
smallints. If your database has it, describe those columns as `:integer_array_with_intarray` and
`:smallint_array_with_intarray`. They give the same rows as without the extension, and a plain GIN
index serves them. The extension's own kinds of index, such as `gin__int_ops`, don't. If the schema
has the extension, the check refuses `:integer_array` and `:smallint_array`.

Stet refuses the SQL of those two in a statement that takes its rows from server/tables, and in a
program that has a `plain` list or a table with an owner. There, describe the column as
`:bigint_array("floors::bigint[]")`. The rows are the same, but it needs a GIN index on that
expression. Or install the extension in a schema that's outside your search path, and describe the
columns as usual.

### Times

`:timestamptz` is a `timestamp with time zone`, and `:timestamp` is a `timestamp without time zone`
that holds the time in UTC. The value of either is a number, its Unix time: the seconds since
1970-01-01 00:00:00 UTC, rounded down. It's compared as any other number is, and never as a text.
The time zone of the database or the connection makes no difference.

A column's `infinity` is the greatest number, and `-infinity` is the least, so `expires > now` holds
of `infinity`, as it does in SQL. Reading a `Moment` fails for those two, and for a time after about
the year 20,000. So where the part afterward needs a row's time, select its number. This example
does that. It's a whole program, and needs a database of its own.

```stet
import local/residual { Facts, Rule, RuleSet, parse }
import local/residual/postgres { Table }
import server/db { Db }
import sql

type Sharing {}

Sharing is db.Schema {
  steps = [
    db.step(
      "create_share",
      "create table share (id bigint primary key, starts_at timestamptz, expires timestamp)",
    ),
  ]
}

type Shares {}

data Share is sql.Row { id: Int, expires: Int? }

// `is_renewed` is no column, so the part afterward needs each row's `expires` too.
fn live_shares(now: Moment, renewed: Set<Int>) -> List<Share> {
  shares = Table<Shares>.new([
    ("starts", :timestamptz("s.starts_at")),
    ("expires", :timestamp("s.expires")),
  ])

  when = parse("starts <= now and (expires > now or is_renewed == true)")
  rules = RuleSet { rules: [Rule { when, outcome: true }], otherwise: false }

  // `seconds` rounds down, as the filter does.
  known: Facts = Map.of_pairs([("now", :number(now.seconds()))])
  filter = shares.filter_for(rules, true, known)
  rows = db.all<Share>("""
    select id,
      case expires
        when 'infinity' then 9223372036854775807 when '-infinity' then -9223372036854775808
        else date_part('epoch', date_trunc('second', expires))::bigint
      end as expires
    from share s where {filter.sql} order by id
    """)

  rows.filter(row => filter.afterward.holds(Map.of_pairs([
    ("expires", if row.expires is some(second) { :number(second) } else { :null }),
    ("is_renewed", :flag(renewed.has(row.id))),
  ])))
}

fn main() {
  var database = db.open_from_settings(db.all_serializable())
  database.migrate<Sharing>()
  with Db = database { Console.print("{live_shares(Clock.now(), Set()).map(share => share.id)}") }
}
```

## Where the proofs stop

- **Your own type of outcome.** Stet proves generic code one type at a time. Here that's Text, Bool,
  Int, F64, a variant that holds records, lists and maps, and a record with an `equals` of its own
  that isn't even symmetric. The package only copies your outcomes and compares them by `==`, so
  your type runs the same code, but it isn't proved for that type until you ask. To ask, put a claim
  on your function that calls the package, as test/own_outcome.sh does. If your type has its own
  `equals`, that has to end and not panic.
- **The stack.** Conditions and values are walked by recursion, whose depth is checked at run time.
  test/depth.stet runs the deepest that `parse` and JSON let in. For deeper ones, see
  [Limits](#the-depth-of-a-condition).
- **What `stet add` reports.** It doesn't read claims. Those rule out its calls of `panic` and its
  guards, apart from the checks of the stack's depth, and show that its 3 loops, the parser's, end.
- **SQL.** A proof can't see what a database does. Which values PostgreSQL accepts, and what it
  makes of them, is written down in core/column.stet and taken as given. Your own translation for
  another store isn't covered.

## Limits

### Mistakes that the check against the schema can't find

Each of these can give wrong rows:

- The texts aren't in UTF-8, or their collation isn't deterministic.
- An array has more than one dimension, or isn't numbered from 1.
- A `timestamp without time zone` holds the time in another zone than UTC.
- The database differs from the schema that was checked, since types aren't checked again at run
  time. If only the database has `intarray`, `contains` can fail unless you've
  [described its columns for that](#with-intarray).

### The size of a query

A table's `filter_for` fails with `TooLarge` if `in_store` passes one of these limits, and the error
says which.

- **It may have 65,000 comparisons, which may send 65,000 values.** That leaves room for 500 values
  in the rest of your statement. A comparison usually sends one value, even if that's a long list.
  But a time needs two bounds, so its `==` with a number may send two, and its `in` with a list
  three. Too many values are reported as too many comparisons.
- **Its values may take up 250 MB.** Each value or item counts as it's printed, plus 16 bytes, and a
  quote or a backslash counts twice. That's about ten million ids.
- **It may nest 2,000 levels deep.** A group of 2 parts is one level, one of up to 4 is two, one of
  up to 8 is three, and so on.

`in_store` can be larger than your rules, and all of it counts:

- With many rules, it can repeat a rule's comparisons several times. A filter from 1,000 rules of
  four comparisons each had about 9,000.
- If an open field is no column, a rule of a thousand choices or more may be sent twice. So one of
  36,000 comparisons can be `TooLarge`. Everything may also be sent twice if there are several
  hundred rules, or if `effort` is low.
- It keeps any part that was too costly to show dead, and the comparisons that are only there for an
  index.

If your statement takes its rows from server/tables, Stet itself refuses to send it with more than
130 levels of brackets. Each level of "or" adds one, and a filter from 1,000 rules fits.

### Slow queries

- **A filter from hundreds of rules may need `jit` to be off on a large table,** as it is in the
  example. PostgreSQL otherwise compiles the whole condition first. On 100,000 rows, a filter from
  1,000 rules took under 2 s without `jit`, and with it hadn't finished after four minutes.
- **Certain lists of bigints are very slow in PostgreSQL itself,** which matters if strangers choose
  the ids. On 100,000 rows, `a not in ids` took 57 s where the ids were the first 200,000 multiples
  of 4294967297, and 0.1 s with another list that was just as long.
- **An "or" of hundreds of `contains` may scan the whole table,** even if it has a GIN index. On
  100,000 rows, 1,000 of them took 2.5 s, and 16,000 took 25 s.

### Dead rules that are kept

Finding every dead rule can take exponential time, so some are kept. A dead rule or part that's kept
changes no outcome.

- The search stops after about 10,000 comparisons a rule. To change that, pass `effort` as the last
  argument of `specialize`, `condition_for` or `filter_for`. A comparison with a long list counts as
  many, and so does one of a field that such a list has narrowed.
- The search misses some that depend on several fields, such as `a < b and b < c and c < a`.
- Where thousands of choices would each have to go through a long list, only some are tightened, and
  more with more effort.

### Time and memory

- In test/scale.stet, a filter takes about 1 ms to make from 20 rules, and from 20 ms to 2 s from
  1,000. That can grow with the square of their number.
- A fact's list may have any length, but a long one can add time for each rule after it, such as 10
  to 50 ms for 100,000 items. A rule's choices don't multiply that. In test/wide_rules.stet, tens of
  thousands after a long list or another wide rule take up to about 1 s.
- A list is copied for each mention. With 100,000 ids, a filter from 100 rules that each mention
  them took 2.5 GB.
- Checking a record takes time in proportion to the size of the condition, since a list is searched
  from its start. With 100,000 ids, checking a million records takes two minutes.
- `effort` doesn't limit memory. If you raise it to a billion, one rule of 2,000 choices can use
  1.5 GB.

### The depth of a condition

- `parse` refuses parentheses, lists and `not` that nest more than 200 deep, and JSON has room for
  about 250 levels of groups or lists. Not every condition that `parse` accepts can be sent as JSON.
  A result can also be deeper than its rules, so one that's near either limit may fail to be
  encoded, or to be read back.
- Nothing limits a condition that you build from its cases, so it can use up the memory or the
  stack. One of 10,000 levels took 4 GB, and one of 200,000 panics. Adding 50,000 conditions to an
  "or" one level at a time takes 20 s. So put a long list of conditions in one `all_of` or `any_of`.
