import residual { Condition, Operator, Store }

import ./model { Constant, Field, Sketch, Verdict }

// `decide` is given only the open fields, so it would fail if a known one were still mentioned.
test "the remaining rules decide every record as the originals do" (
  sketches: [(Sketch, Verdict)],
  otherwise: Verdict,
  fact: (Field, Constant)?,
) {
  rules = model.rules_of(sketches, otherwise)
  known = model.facts_of(fact)
  remaining = rules.specialize(known)
  for rest in model.fillings(known) {
    expect remaining.decide(rest) == model.outcome(rules, known, rest)
  }
}

test "the condition for an outcome holds of just the records that get it" (
  sketches: [(Sketch, Verdict)],
  otherwise: Verdict,
  fact: (Field, Constant)?,
) {
  rules = model.rules_of(sketches, otherwise)
  known = model.facts_of(fact)
  condition = rules.condition_for(:allow, known)
  for rest in model.fillings(known) {
    expect condition.holds(rest) == (model.outcome(rules, known, rest) == :allow)
  }
}

// The README promises this shape to whoever turns a condition into a query.
fn has_fields_on_left(condition: Condition) -> Bool {
  match condition {
    :constant(_) => true
    :compare(comparison) | :negated(:compare(comparison)) => comparison.left is :field(_)
    :negated(_) => false
    :all_of(parts) | :any_of(parts) => parts.all(has_fields_on_left)
  }
}

data Abilities {
  lacks_field: Field?,
  lacks_operator: Operator?,
  can_compare_fields: Bool,
  can_negate: Bool,
  can_or: Bool,
}

test "the two parts of a filter let through just the records that qualify" (
  sketches: [(Sketch, Verdict)],
  otherwise: Verdict,
  fact: (Field, Constant)?,
  abilities: Abilities,
) {
  Abilities { lacks_field, lacks_operator, can_compare_fields, can_negate, can_or } = abilities
  fields = Field.all.filter(field => field != lacks_field).map(field => Text(field.name))
  operators = Operator.all.filter(operator => operator != lacks_operator)
  store = Store { fields, operators, can_compare_fields, can_negate, can_or }
  rules = model.rules_of(sketches, otherwise)
  known = model.facts_of(fact)
  filter = rules.filter_for(:allow, known, store)
  expect has_fields_on_left(filter.in_store)
  for rest in model.fillings(known) {
    var stored = copy rest
    stored.retain((field, _) => fields.has(field))
    is_kept = filter.in_store.holds(stored) and filter.afterward.holds(rest)
    expect is_kept == (model.outcome(rules, known, rest) == :allow)
  }
}
