// A rule can have thousands of choices, and as much can be known of one field, from a long list or
// from another wide rule. The time mustn't grow as one of those sizes multiplied by the other.
import residual { Facts, Rule, RuleSet, Store, parse }

import ./helpers { Mismatch, in_time }

// N stands for each of the first `count` multiples of `step`.
fn wide(part: Str, joiner: Str, count: Size, step: Int = 1) -> Text {
  List.filled_by(count, n => "({part})".replace("N", "{n * step}")).join(" {joiner} ")
}

fn ids(count: Size) -> Facts {
  Map.of_pairs([("ids", :list(List.filled_by(count, n => :number(n))))])
}

fn rules_of(denied: Str, allowed: Str) -> RuleSet<Bool> {
  RuleSet {
    rules: [
      Rule { when: parse(denied), outcome: false },
      Rule { when: parse(allowed), outcome: true },
    ],
    otherwise: false,
  }
}

const fields: List<Text> = ["id", "parent", "team"]

fn record_of(values: [Int]) -> Facts {
  Map.of_pairs(List.filled_by(values.size, at => (fields[at], :number(values[at]))))
}

fn check(job: Str, rules: RuleSet<Bool>, passed: [List<Int>], refused: [List<Int>]) {
  known = ids(100_000)
  remaining = in_time("{job}, as rules", 5s, () => rules.specialize(known))
  single = in_time("{job}, as a condition", 5s, () => rules.condition_for(true, known))
  filter = in_time("{job}, as a filter", 5s, () => rules.filter_for(true, known, Store { fields }))
  if filter.afterward != :constant(true) { fail Mismatch { job } }
  for values in passed + refused {
    record = record_of(values)
    answers = [remaining.decide(record), single.holds(record), filter.in_store.holds(record)]
    if answers.has(not passed.has(values)) { fail Mismatch { job } }
  }
}

// The ways to say a lot about `id`: by the list `ids`, or by a wide rule, which has an N.
const openings: List<Text> = [
  "id not in ids",
  "id in ids",
  "id == N",
  "(id == N and team == N) or id contains N",
  "id in ids or not (id >= 0 and id <= 50001)",
  "id != ids",
  "id == ids",
]

// What each choice of a wide rule can ask. The store lacks `x`.
const choices: List<Text> = [
  "id == N",
  "id == 1N0 and x == N",
  "id != N and team == N",
  "id in [N, 1N0] and team == N",
  "id > N and id < 1N0 and team == N",
  "id == parent and team == N",
  "id != otherN",
  "id contains N and team == N",
  "parent in id and team == N",
  "id == 1N0 or (id > N and team == N)",
]

// The slowest takes about a second, and the limit leaves room for a slower machine.
fn check_shape(job: Str, rules: RuleSet<Bool>) {
  known = ids(50_000)
  open = rules.fields().filter(field => not known.has(field))
  store = Store { fields: open.filter(field => field != "x").keys() }
  filter = in_time(job, 12s, () => rules.filter_for(true, known, store))
  for value in [0, 7, 50_000] {
    var record = copy known
    for field in open { record[field] = :number(value) }
    is_kept = filter.in_store.holds(record) and filter.afterward.holds(record)
    if is_kept != rules.decide(record) { fail Mismatch { job } }
  }
}

// The wide rule comes after each opening and denies, or shares a rule with it and allows.
fn check_shapes() {
  for opening in openings {
    first = wide(opening, "or", if opening.contains("N") { 20_000 } else { 1 })
    for choice in choices {
      second = wide(choice, "or", 10_000)
      var denials = rules_of(first, second)
      denials.rules[1].outcome = false
      denials.otherwise = true
      check_shape("{opening}; {choice}", denials)
      check_shape("{opening}; {choice}, in one", rules_of("false", "not ({first}) and ({second})"))
    }
  }
}

fn main() {
  check_shapes()

  evens = wide("id == N", "or", 50_000, 2)
  check(
    "a list and then choices",
    rules_of("id not in ids", evens),
    [[0], [99_998]],
    [[1], [99_999], [100_000]],
  )
  check(
    "a list and choices",
    rules_of("false", "id in ids and ({evens})"),
    [[0], [99_998]],
    [[1], [99_999], [100_000]],
  )

  odds = wide("id != N", "and", 50_000, 2)
  check(
    "exclusions and a list",
    rules_of("false", "{odds} and id in ids"),
    [[1], [99_999]],
    [[0], [99_998], [100_000]],
  )

  check(
    "two wide rules",
    rules_of(wide("id == N", "or", 20_000), wide("id == parent and team == N", "or", 20_000)),
    [[20_000, 20_000, 19_999]],
    [[19_999, 19_999, 0], [20_000, 20_000, 20_000], [20_000, 20_001, 0]],
  )
}
