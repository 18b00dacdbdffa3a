// The values at the edges of each kind, and rules about several known facts at once.
import random { Rng }
import residual { Condition, Facts, Operand, Operator, Rule, RuleSet, Store, Value }

import ./helpers { allowing, pick }
import ./model { Verdict, compared }

// Each is beside its nearest neighbor, or one that it could be mistaken for.
const numbers: List<Value> = [
  :number(Int.min_value()),
  :number(Int.min_value() + 1),
  :number(-1),
  :number(0),
  :number(Int.max_value() - 1),
  :number(Int.max_value()),
]

const texts: List<Value> = [
  :text(""),
  :text("\0"),
  :text("e\u{301}"),  // This prints as the next one does.
  :text("é"),
  :text("é\0"),
  :text("\u{ffff}"),  // UTF-16 would put this after the next one.
  :text("\u{10ffff}"),
]

const others: List<Value> = [
  :null,
  :flag(false),
  :flag(true),
  :list([]),
  :list([:flag(false)]),
  :list([:list([])]),
  :list([:list([:flag(false)]), :null, :text("é")]),
  :list([:number(Int.min_value()), :number(Int.max_value()), :number(Int.max_value())]),
]

const edges = numbers + texts + others

test "a comparison gives the model's answer, whichever of its sides are known" {
  operator = each(Operator.all)
  is_known = each(["a", "b"][..0], ["a"][..], ["b"][..], ["a", "b"][..])
  rules = allowing(compared(:field("a"), operator, :field("b")))
  for left in edges {
    for right in edges {
      var known: Facts = Map.of_pairs([("a", left), ("b", right)]), rest = copy known
      known.retain((field, _) => is_known.has(field))
      rest.retain((field, _) => not is_known.has(field))
      passes = model.passes(left, operator, right)
      expect rules.condition_for("allow", known).holds(rest) == passes
      expect rules.condition_for("deny", known).holds(rest) != passes
    }
  }
}

const fields: List<Text> = ["a", "b", "c", "d", "größe"]

fn flip(edit rng: Rng) -> Bool { rng.below(2) == 0 }

fn operand(edit rng: Rng, values: [Value]) -> Operand {
  match rng.below(8) {
    0..=4 => :field(pick(edit rng, fields))
    5 => :value(:list(List.filled_by(rng.below(4), _ => pick(edit rng, values))))
    else => :value(pick(edit rng, values))
  }
}

fn condition(edit rng: Rng, values: [Value], depth: Int) -> Condition {
  if depth == 0 {
    operator = pick(edit rng, Operator.all)
    return compared(operand(edit rng, values), operator, operand(edit rng, values))
  }

  parts = List.filled_by(2 + rng.below(2), _ => condition(edit rng, values, rng.below(depth)))
  match rng.below(4) {
    0 => :any_of(parts)
    1 => :negated(:any_of(parts))
    else => :all_of(parts)
  }
}

// One draw takes all its values from a few edges, so that its comparisons overlap.
data Draw { values: List<Value>, rules: RuleSet<Verdict>, store: Store }

fn draw(edit rng: Rng) -> Draw {
  ordered = if flip(edit rng) { numbers } else { texts }
  values = List.filled_by(5, n => pick(edit rng, if n < 3 { ordered } else { edges }))
  rules = List.filled_by(8, _ => Rule {
    when: condition(edit rng, values, 2),
    outcome: pick(edit rng, Verdict.all),
  })

  store = Store {
    fields: fields.filter(_ => rng.below(4) > 0),
    operators: Operator.all.filter(_ => rng.below(6) > 0),
    can_compare_fields: flip(edit rng),
    can_negate: flip(edit rng),
    can_or: flip(edit rng),
  }

  Draw { values, rules: RuleSet { rules, otherwise: pick(edit rng, Verdict.all) }, store }
}

fn facts(edit rng: Rng, names: [Text], values: [Value]) -> Facts {
  Map.of(names, name => (name, pick(edit rng, values)))
}

test "rules and filters agree with the model, however many facts are known" (seed: Int) {
  var rng = random.new(seed)
  Draw { values, rules, store } = draw(edit rng)
  for count in 0..=fields.size {
    known = facts(edit rng, fields[..count], values)
    wanted = pick(edit rng, Verdict.all)
    remaining = rules.specialize(known)
    single = rules.condition_for(wanted, known)
    filter = rules.filter_for(wanted, known, store)
    for n in 0..40 {
      rest = facts(edit rng, fields[count..], if n < 30 { values } else { edges })
      outcome = model.outcome(rules, known, rest)
      expect remaining.decide(rest) == outcome
      expect single.holds(rest) == (outcome == wanted)
      expect (filter.in_store.holds(rest) and filter.afterward.holds(rest)) == (outcome == wanted)
    }
  }
}

test "facts that come one at a time leave just the model's outcome" (seed: Int) {
  var rng = random.new(seed)
  Draw { values, rules, .. } = draw(edit rng)
  record = facts(edit rng, fields, values)
  var remaining = copy rules
  for field, value in record {
    remaining = remaining.specialize(Map.of_pairs([(field, value)]))
    expect not remaining.fields().has(field)
  }

  expect remaining == RuleSet { rules: [], otherwise: model.outcome(rules, record, Facts()) }
}

test "the drawn rules often depend on the fields that are left open" {
  var open = 0
  for seed in 0..50 {
    var rng = random.new(seed)
    Draw { values, rules, .. } = draw(edit rng)
    if rules.specialize(facts(edit rng, fields[..2], values)).rules.size >= 2 { open += 1 }
  }

  expect open >= 20
}
