// The claims say that the store runs all it can of the condition. These tests start from the
// rules instead, so they'd notice if making that condition tangled the store's fields with others.
import random { Rng }
import residual { Condition, Facts, Operator, Rule, RuleSet, Store }

import ./model { Verdict, compared }

const store = Store { fields: ["a", "b"] }

fn comparison(edit rng: Rng, fields: [Text]) -> Condition {
  field = fields[rng.below(fields.size)]
  operator = [Operator.equal, :equal, :less, :at_most, :greater, :at_least][rng.below(6)]
  compared(:field(field), operator, :value(:number(rng.below(4))))
}

fn about(edit rng: Rng, fields: [Text]) -> Condition {
  parts: List<Condition> = [comparison(edit rng, fields), comparison(edit rng, fields)]
  match rng.below(4) {
    0 => parts[0]
    1 => :negated(:any_of([parts[0], :negated(parts[1])]))
    else => :all_of(parts)
  }
}

// Every way to fill in the store's own fields.
fn rows() -> List<Facts> { model.fillings(Map.of_pairs([("c", :null)])) }

// Some lists are long enough to be halved.
fn rule_count(edit rng: Rng) -> Size {
  if rng.below(4) == 0 { 40 } else { 1 + rng.below(5) }
}

test "the store excludes each record that an opening rule denies by its fields" (seed: Int) {
  var rng = random.new(seed), rules = List<Rule<Verdict>>(), denials = List<Condition>()
  for n in 0..rule_count(edit rng) {
    denials.push(about(edit rng, store.fields))
    rules.push(Rule { when: about(edit rng, ["x{n}"]), outcome: :deny })
    rules.push(Rule { when: denials[n], outcome: :deny })
  }

  rules.push(Rule { when: about(edit rng, ["y"]), outcome: :allow })
  filter = RuleSet { rules, otherwise: :ask }.filter_for(:allow, Facts(), store)
  expect not filter.afterward.fields().any(field => store.fields.has(field))
  for row in rows() {
    if Condition.any_of(denials).holds(row) { expect not filter.in_store.holds(row) }
  }
}

test "the store excludes each record whose fields fit no rule that allows" (seed: Int) {
  var rng = random.new(seed), rules = List<Rule<Verdict>>(), grants = List<Condition>()
  for n in 0..rule_count(edit rng) {
    grants.push(:all_of([about(edit rng, ["a"]), about(edit rng, ["b"])]))
    rules.push(Rule { when: about(edit rng, ["x{n}"]), outcome: :deny })
    rules.push(Rule { when: :all_of([grants[n], about(edit rng, ["y{n}"])]), outcome: :allow })
  }

  filter = RuleSet { rules, otherwise: :deny }.filter_for(:allow, Facts(), store)
  for row in rows() {
    if not Condition.any_of(grants).holds(row) { expect not filter.in_store.holds(row) }
  }
}

fn rule(when: Str, outcome: Verdict) -> Rule<Verdict> {
  Rule { when: residual.parse(when), outcome }
}

fn query(rules: [Rule<Verdict>], to: Store = store) -> Text {
  "{RuleSet { rules, otherwise: :deny }.filter_for(:allow, Facts(), to).in_store}"
}

test "the store keeps a comparison that follows from fields that it lacks" {
  expect query([rule("a in [1, 2] and a == x and x in [1, 2]", :allow)]) == "a in [1, 2]"
  expect query([rule("x >= 100 and a >= x and a >= 100", :allow)]) == "a >= 100"
}

test "the store keeps a comparison that follows from earlier rules that it can't run" {
  denials = [rule("a != 1 and x == 1", :deny), rule("a != 1 and x != 1", :deny)]
  expect query(denials + [rule("a == 1", :allow)]) == "a == 1"
}

test "the store keeps a comparison that tightens to an operator that it lacks" {
  expect query([rule("a in [4]", :allow)], Store { ..store, operators: [:is_in] }) == "a in [4]"

  ranges = Store { ..store, operators: [:at_least, :at_most] }
  expect query([rule("a >= 5 and a <= 5", :allow)], ranges) == "a >= 5 and a <= 5"
}

test "a store without `or` keeps an opening denial, however many rules follow" {
  grants = List.filled_by(each(2, 40), n => rule("x{n} == 1", :allow))
  expect query([rule("a != 7", :deny)] + grants, Store { ..store, can_or: false }) == "a == 7"
}

test "the store isn't also given the untightened rules where they'd add nothing" {
  var rules = List<Rule<Verdict>>(), alive = List<Text>()
  for n in 0..100 {
    rules.push(rule("a == {n} and b > 1 and x == 1", :allow))
    rules.push(rule("a == {n} and b > 2 and x == 1", :allow))
    alive.push("(a == {n} and b > 1)")
  }

  expect query(rules) == alive.join(" or ")
}

test "nor is it given a wide rule twice, when a list has ruled out some of its choices" {
  known: Facts = Map.of_pairs([("ids", :list(List.filled_by(10_000, n => :number(2 * n))))])
  wide = List.filled_by(10_000, n => "a == {n}").join(" or ")
  rules = RuleSet {
    rules: [rule("a not in ids or x == 1", :deny), rule(wide, :allow)],
    otherwise: :deny,
  }

  expect "{rules.filter_for(:allow, known, store).in_store}".count("==") == 5_000
}
