// Running out of stack is the one panic that the proofs leave. So this gives each call the deepest
// rules and facts that can come from outside, by `parse` or as JSON, and gives the search all the
// effort that it wants. It runs them as a server runs a request, in an isolated task.
import json
import residual { Condition, Facts, Rule, RuleSet, Store, Value, parse }
import tasks

import ./helpers { Mismatch, nested }

// The longest of these texts that `is_accepted` lets in. There has to be a limit to find.
fn deepest(job: Str, text_at: fn(Size) -> Text, is_accepted: fn(Str) -> Bool) -> Text {
  for depth in 1..2_000 {
    if is_accepted(text_at(depth)) { continue }
    Console.print("{job}: {depth - 1} levels are accepted")
    if depth <= 100 { fail Mismatch { job } }
    return text_at(depth - 1)
  }

  fail Mismatch { job }
}

fn can_parse(text: Str) -> Bool {
  _ = parse(text) catch _ { return false }
  true
}

// As in `nested`, each level has fields of its own.
fn groups_json(depth: Size) -> Text {
  levels = List.filled_by(depth, n => {
    (kind, field) = if n % 2 == 0 { ("all_of", "b{n}") } else { ("any_of", "a{n}") }
    `{"` + kind + `":[` + equal_json(field, `{"value":{"number":1}}`) + ","
  })

  levels.join("") + equal_json("c", `{"field":"k"}`) + "]}".repeat(depth)
}

fn equal_json(field: Str, right: Str) -> Text {
  `{"compare":{"left":{"field":"` + field + `"},"operator":"equal","right":` + right + "}}"
}

// Only the innermost comparison, of `c` with `k`, decides a record that's made here.
fn check(job: Str, condition: Condition, k: Value, effort: Size = 10_000) {
  rules = RuleSet<Bool> { rules: [Rule { when: condition, outcome: true }], otherwise: false }
  known: Facts = Map.of_pairs([("k", k)])
  remaining = rules.specialize(known, effort)
  filter = rules.filter_for(true, known, Store { fields: ["c", "a1", "b0"] }, effort)

  // This store's part stays as deep as the rule.
  deep =
    rules.filter_for(true, known, Store { fields: rules.fields().keys().filter(f => f != "c") })
  if "{remaining}{filter.in_store}{filter.afterward}".is_empty() { fail Mismatch { job } }

  var record = copy known
  for field in rules.fields() {
    if field != "k" { record[field] = :number(Int(field.starts_with("b"))) }
  }

  for matches in [true, false] {
    record["c"] = if matches { k } else { :text("another") }
    is_kept = filter.in_store.holds(record) and filter.afterward.holds(record)
    is_kept_too = deep.in_store.holds(record) and deep.afterward.holds(record)
    if [rules.decide(record), remaining.decide(record), is_kept, is_kept_too].has(not matches) {
      fail Mismatch { job }
    }
  }
}

fn check_all() {
  list = json.decode<Value>(
    deepest(
      "lists in JSON",
      depth => `{"list":[`.repeat(depth) + "]}".repeat(depth),
      text => json.try_decode<Value>(text) is not none,
    )
  )

  groups = deepest("groups in text", depth => nested("c == k", depth), can_parse)
  check("groups in text", parse(groups), list)

  sent =
    deepest("groups in JSON", groups_json, text => json.try_decode<Condition>(text) is not none)
  check("groups in JSON", json.decode<Condition>(sent), list)

  negations = deepest("negations in text", depth => "not not ".repeat(depth) + "c == k", can_parse)
  check("negations in text", parse(negations), list)

  // The search goes a level deeper for each of these choices.
  choices = List.filled_by(500, n => "(a{n} == 1 or b{n} == 1)").join(" and ")
  check("a deep search", parse("{choices} and c == k"), :null, effort: 1 << 56)
}

fn main() { tasks.isolated(() => check_all()) }
