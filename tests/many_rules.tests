// Generated inputs are short, so these tests draw long lists of rules that overlap.
import random { Rng }
import residual { Facts, Operator, RuleSet, Store }

import ./helpers { pick }
import ./model { Constant, Field, Sketch, Small, Verdict }

fn small(edit rng: Rng) -> Small { rng.below(4) }

// Unless `compares_fields`, each comparison is of a field with numbers.
fn comparison(edit rng: Rng, compares_fields: Bool) -> Sketch {
  field = pick(edit rng, Field.all)
  operator = pick(edit rng, Operator.all.filter(operator => operator is not :is_in | :contains))
  list = Constant.numbers(small(edit rng), small(edit rng), small(edit rng))
  match rng.below(if compares_fields { 6 } else { 4 }) {
    0 => :with_constant(field, :is_in, list)
    1..=3 => :with_number(field, operator, small(edit rng))
    4 => :with_constant(field, operator, :letter(small(edit rng)))
    else => :with_field(field, pick(edit rng, Operator.all), pick(edit rng, Field.all))
  }
}

fn sketch(edit rng: Rng, depth: Int, compares_fields: Bool) -> Sketch {
  if depth == 0 { return comparison(edit rng, compares_fields) }
  left = sketch(edit rng, depth - 1, compares_fields)
  right = sketch(edit rng, rng.below(depth), compares_fields)
  match rng.below(6) {
    0 => :either(left, right)
    1 => :both(left, :negated(right))
    else => :both(left, right)
  }
}

fn long_list(seed: Int, compares_fields: Bool) -> RuleSet<Verdict> {
  var rng = random.new(seed), sketches = List<(Sketch, Verdict)>()
  for _ in 0..100 {
    sketches.push((sketch(edit rng, 3, compares_fields), pick(edit rng, Verdict.all)))
  }

  model.rules_of(sketches, :deny)
}

test "long lists agree with the model, however little effort is allowed" {
  rules = long_list(each(0..6), compares_fields: true)
  effort = each(0, 10_000)
  remaining = rules.specialize(Facts(), effort)
  filter = rules.filter_for(:allow, Facts(), Store { fields: ["a", "b"] }, effort)
  for record in model.fillings(Facts()) {
    outcome = model.outcome(rules, Facts(), record)
    expect remaining.decide(record) == outcome
    expect (filter.in_store.holds(record) and filter.afterward.holds(record)) == (outcome == :allow)
  }
}

// The model's records cover every case that comparisons with its numbers can tell apart.
test "where fields are only compared with numbers, no dead rule remains" {
  remaining = long_list(each(0..12), compares_fields: false).specialize(Facts())
  var first_matches = Set<Int?>()
  for record in model.fillings(Facts()) {
    first_matches.add(remaining.rules.find_where(rule => rule.when.holds(record)))
  }

  expect first_matches.size == remaining.rules.size + 1  // The default can be reached too.
}
