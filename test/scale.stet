// Runs a million records through a filter, and specializes large rule sets of several shapes. It
// checks the answers, and prints how long each job took.
import random
import residual { Facts, Rule, RuleSet, Store, Value, parse }

import ./helpers { Mismatch }

const records = 1_000_000

fn rule_set(count: Size, condition: fn(Int) -> Text) -> RuleSet<Bool> {
  rules = List.filled_by(count, n => Rule { when: parse(condition(n)), outcome: n % 2 == 0 })
  RuleSet { rules, otherwise: false }
}

// Filters random records, whose open fields are below `limit`, and compares each with the rules.
fn check(job: Str, rules: RuleSet<Bool>, known: Facts, count: Size, limit: Int) {
  started = Clock.monotonic()
  filter = rules.filter_for(true, known, Store { fields: ["a", "b", "c", "id"] })
  planned = Clock.monotonic()

  open = rules.fields().filter(field => not known.has(field))
  var rng = random.new(1), record = copy known, kept = 0
  for _ in 0..count {
    for field in open { record[field] = :number(rng.below(limit)) }
    is_kept = filter.in_store.holds(record) and filter.afterward.holds(record)
    if is_kept != rules.decide(record) { fail Mismatch { job } }
    if is_kept { kept += 1 }
  }

  checked = Clock.monotonic()
  Console.print(
    "{job}: made the filter in {planned - started}, "
      + "and it kept {kept} of {count} records, as the rules do ({checked - planned})"
  )
}

fn numbers(from: Int, count: Size) -> Value { :list(List.filled_by(count, n => :number(from + n))) }

fn main() {
  user: Facts = Map.of_pairs([("user", :number(3)), ("teams", numbers(2, 5))])
  policy = rule_set(
    20,
    n => "(user > {n % 5} and a == {n} and b < c) or (c in teams and x > {n} and b == user)",
  )
  check("20 rules", policy, user, records, 25)

  count = 1_000
  check("ids", rule_set(count, n => "id == {n * 2}"), user, 1_000, count * 2)
  check(
    "bands",
    rule_set(count, n => "a >= {n * 10} and a < {n * 10 + 15}"),
    user,
    1_000,
    count * 10,
  )
  check(
    "grid",
    rule_set(count, n => "a == {n % 101} and b == {n / 101} and x > user"),
    user,
    1_000,
    101,
  )
  check("own fields", rule_set(count, n => "f{n} == 1 and g{n} == 1"), user, 100, 30)
  check("a chain of fields", rule_set(count, n => "f{n} < f{n + 1} and f{n} > 27"), user, 100, 30)
  check("tags", rule_set(count, n => "tags contains {n} or a == {n}"), user, 100, count)

  lists: Facts = Map.of_pairs([("mine", numbers(0, 100_000)), ("hidden", numbers(50_000, 100_000))])
  shared = rule_set(3, n => ["id in mine and a == 1", "id in hidden", "id in mine or b == 1"][n])
  check("lists of 100,000", shared, lists, 100, 200_000)
}
