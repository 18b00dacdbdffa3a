// The claims say that the store runs all it can of the single condition. These tests start from the
// rules instead, so they'd notice if making that condition tangled the store's fields with others.
import random { Rng }
import residual { Condition, Facts, Operator, Rule, RuleSet, Store }

import ./model { Verdict, compared }

const store = Store { fields: ["a", "b"] }

fn comparison(edit rng: Rng, fields: [Text]) -> Condition {
  field = fields[rng.below(fields.size)]
  operator = [Operator.equal, :equal, :less, :at_most, :greater, :at_least][rng.below(6)]
  compared(:field(field), operator, :value(:number(rng.below(4))))
}

fn about(edit rng: Rng, fields: [Text]) -> Condition {
  parts: List<Condition> = [comparison(edit rng, fields), comparison(edit rng, fields)]
  match rng.below(4) {
    0 => parts[0]
    1 => :negated(:any_of([parts[0], :negated(parts[1])]))
    else => :all_of(parts)
  }
}

// Every way to fill in the store's own fields.
fn rows() -> List<Facts> { model.fillings(Map.of_pairs([("c", :null)])) }

// Some lists are long enough to be halved.
fn rule_count(edit rng: Rng) -> Size {
  if rng.below(4) == 0 { 40 } else { 1 + rng.below(5) }
}

test "the store excludes each record that an opening rule denies by its fields" (seed: Int) {
  var rng = random.new(seed), rules = List<Rule<Verdict>>(), denials = List<Condition>()
  for n in 0..rule_count(edit rng) {
    denials.push(about(edit rng, store.fields))
    rules.push(Rule { when: about(edit rng, ["x{n}"]), outcome: :deny })
    rules.push(Rule { when: denials[n], outcome: :deny })
  }

  rules.push(Rule { when: about(edit rng, ["y"]), outcome: :allow })
  filter = RuleSet { rules, otherwise: :ask }.filter_for(:allow, Facts(), store)
  expect not filter.afterward.fields().any(field => store.fields.has(field))
  for row in rows() {
    if Condition.any_of(denials).holds(row) { expect not filter.in_store.holds(row) }
  }
}

test "the store excludes each record whose fields fit no rule that allows" (seed: Int) {
  var rng = random.new(seed), rules = List<Rule<Verdict>>(), grants = List<Condition>()
  for n in 0..rule_count(edit rng) {
    grants.push(:all_of([about(edit rng, ["a"]), about(edit rng, ["b"])]))
    rules.push(Rule { when: about(edit rng, ["x{n}"]), outcome: :deny })
    rules.push(Rule { when: :all_of([grants[n], about(edit rng, ["y{n}"])]), outcome: :allow })
  }

  filter = RuleSet { rules, otherwise: :deny }.filter_for(:allow, Facts(), store)
  for row in rows() {
    if not Condition.any_of(grants).holds(row) { expect not filter.in_store.holds(row) }
  }
}

test "a comparison that's tightened to an operator that the store lacks is left for afterward" {
  rules = RuleSet<Verdict> {
    rules: [Rule { when: residual.parse("a in [4]"), outcome: :allow }],
    otherwise: :deny,
  }

  filter = rules.filter_for(:allow, Facts(), Store { ..store, operators: [:is_in] })
  expect ("{filter.in_store}", "{filter.afterward}") == ("true", "a == 4")
}
