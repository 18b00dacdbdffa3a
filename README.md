# residual

A Stet package that specializes ordered rules to the facts that you already know. A server knows
who's asking, while only the database knows each record. Fill in the user, and you get back a smaller
rule set, or a filter that's split into a part for the store and a part to check afterward.

Add it to your program with `stet add DIR local/residual`, where DIR is this folder.

```stet
import local/residual { Facts, Rule, RuleSet, Store, parse }

fn main() {
  // The first rule that matches gives the outcome, which can be a type of your own.
  rules = RuleSet<Text> {
    rules: [
      Rule { when: parse(`user.role == "admin"`), outcome: "allow" },
      Rule { when: parse("on_hold == true"), outcome: "deny" },
      Rule { when: parse("level > user.clearance"), outcome: "deny" },
      Rule { when: parse("level > 3 or (team in user.teams and level >= 0)"), outcome: "allow" },
    ],
    otherwise: "deny",
  }

  user: Facts = Map.of_pairs([
    ("user.role", :text("staff")),
    ("user.clearance", :number(2)),
    ("user.teams", :list([:text("web")])),
  ])

  Console.print("{rules.specialize(user)}")

  filter = rules.filter_for("allow", user, Store { fields: ["team", "level"] })
  Console.print("in the store: {filter.in_store}")
  Console.print("afterward: {filter.afterward}")

  // Always check this part on each record that the store returns.
  record: Facts = Map.of_pairs([("on_hold", :flag(false))])
  Console.print("may read: {filter.afterward.holds(record)}")
}
```
```text
on_hold == true => deny
level > 2 => deny
team == "web" and level >= 0 => allow
else => deny
in the store: level <= 2 and team == "web" and level >= 0
afterward: on_hold != true
may read: true
```
demo/main.stet is a longer example, with a table of documents.

## Calls

| Call | What it gives |
|-|-|
| `parse(text)` | A `Condition`. You can also build one from its cases. |
| `rules.specialize(known)` | The rules that remain. You can specialize those again as more becomes known. |
| `rules.condition_for(outcome, known)` | One condition, which holds of just the records with that outcome. |
| `rules.filter_for(outcome, known, store)` | That condition in two parts, `in_store` and `afterward`. |
| `rules.decide(record)`, `condition.holds(record)` | The answer for one record. They fail with `MissingFact` if it lacks a field that's mentioned. |
| `rules.fields()`, `condition.fields()` | The fields that a record needs. |

A `Store` lists its `fields`. If it can't do everything, narrow its `operators`, or turn off
`can_compare_fields`, `can_negate` or `can_or`. Rule sets, conditions and filters can be printed, and
sent as JSON with `json.encode_deep`. Read them with `json.decode_strict`, since `json.decode` skips a
name that it doesn't know, such as an `unless` beside a rule's `when`.

## Conditions

A comparison has a field or a value on each side of `==`, `!=`, `<`, `<=`, `>`, `>=`, `in`, `not in`
or `contains`. Join comparisons with `not`, `and`, `or` and parentheses. A value is `null`, `true`,
`false`, a whole number, a text as in JSON, or a list such as `[1, "a"]`. A field is a name such as
`doc.owner`, or any other in quotes, as in `$"first name"`. Pass outside values as facts, and never
paste them into a condition's text.

- A field that's left out of `known` stays open. To say that it has no value, give it as null.
- `==` compares any two values, and **null equals null.** So if a visitor's id can be null, write
  `owner == user.id and owner != null`.
- `<`, `<=`, `>` and `>=` compare two numbers, or two texts by their bytes. They're false otherwise.
- `in` and `contains` ask about the items of a list, and are false if there's no list.
- `not` turns false into true, so `not (level > 2)` and `level != 2` both hold of a null level.

To make a query, walk the cases of `filter.in_store`, or of any other condition that's returned by
`specialize`, `condition_for` or `filter_for`. Only comparisons are negated, and each has a field on
its left. A group has at least two parts, none of which is a constant or a group of its own kind.

Your query has to mean what's described above. In SQL, write a negation as
`(level > ?) IS NOT TRUE`, since `NOT` drops the rows with nulls. Use `IS NOT DISTINCT FROM` where
`==` or `in` may have a null on both sides, and compare texts by a binary collation.

## What's proved

These hold for all rules, facts and stores.

- Every call in the table above ends, and so does printing a condition. None panics, unless it runs
  out of stack or memory.
- A comparison means what's described above, for any two values.
- Given the rest of a record, the remaining rules give the outcome that the originals give the whole,
  or one that's `==` to it. There are never more of them than you gave.
- The remaining rules, the condition and both parts of a filter mention no field that was supplied,
  and none that the originals didn't. They all have the form that's described above.
- The store's part never excludes a record that should qualify.
- A record passes both parts just if the rules give it the chosen outcome. The same goes for the
  single condition.
- The store's part uses only what the `Store` says it can do. If that covers all that
  `condition_for` returns, nothing is left to check afterward.
- The store does all that it can, both of that condition and of your rules joined into one with just
  the facts filled in. It returns a record just if both are true with each piece that it can't run
  taken as true. Of the parts that `and` joins in `afterward`, the store could have run none.
- `decide` and `holds` fail just if the record lacks a field that's mentioned, and `fields` lists
  just those fields.

### Where the proofs stop

- **Your own type of outcome.** Stet proves generic code one type at a time. Here that's Text, Bool,
  Int, F64, a variant that holds records, lists and maps, and a record with an `equals` of its own
  that isn't even symmetric. The package only copies your outcomes and compares them by `==`, so your
  type runs the same code, but it isn't proved for that type until you ask. To ask, put a claim on
  your function that calls the package, as test/own_outcome.sh does. If your type has its own
  `equals`, that has to end and not panic.
- **The stack.** Conditions and values are walked by recursion, whose depth is checked at run time.
  `parse` and JSON limit how deep they can be, and test/depth.stet runs the deepest that those let
  in. Nothing limits one that you build from its cases: 10,000 levels took 4 GB, and 200,000 panic.
  So put a long list of conditions in one `all_of` or `any_of`, and don't nest them one by one.
- **What `stet add` reports.** Its 24 guards are all those checks of the stack's depth. Its 3 loops
  are the parser's, which are proved to end, but by claims, and `stet add` doesn't read those.
- **Your translation into a query** isn't covered.

## What's only tested

- Reading and writing text and JSON.
- That joining your rules into one condition keeps each comparison that the store can run within its
  reach. A slip there would make the store return more records, and `afterward` would remove them.
- How much smaller the result is. Where fields are only compared with numbers, tests of 100
  overlapping rules find no dead rule left. But the search for one stops after about 10,000
  comparisons a rule, which the last parameter, `effort`, changes. A comparison with a long list, or
  of a field that's been limited by one, counts as many. More effort can take more memory as well as
  time. The search also misses some that depend on several fields, such as
  `a < b and b < c and c < a`. A dead rule that's kept changes no outcome.
- Speed. In test/scale.stet, a filter takes about 1 ms to make from 20 rules, and from 20 ms to 2 s
  from 1,000. That can grow with the square of their number. A long list can add time for each rule
  after it, such as 10 to 50 ms for 100,000 items, and each mention of it is a copy. Checking a
  record takes time in proportion to the size of the condition, including its lists.
