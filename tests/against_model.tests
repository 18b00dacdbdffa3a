import ./model { Constant, Field, Sketch, Verdict }

// `decide` is given only the open fields, so it would fail if a known one were still mentioned.
test "the remaining rules decide every record as the originals do" (
  sketches: [(Sketch, Verdict)],
  otherwise: Verdict,
  fact: (Field, Constant)?,
) {
  rules = model.rules_of(sketches, otherwise)
  known = model.facts_of(fact)
  remaining = rules.specialize(known)
  for rest in model.fillings(known) {
    expect remaining.decide(rest) == model.outcome(rules, known, rest)
  }
}

test "the condition for an outcome holds of just the records that get it" (
  sketches: [(Sketch, Verdict)],
  otherwise: Verdict,
  fact: (Field, Constant)?,
) {
  rules = model.rules_of(sketches, otherwise)
  known = model.facts_of(fact)
  condition = rules.condition_for(:allow, known)
  for rest in model.fillings(known) {
    expect condition.holds(rest) == (model.outcome(rules, known, rest) == :allow)
  }
}
