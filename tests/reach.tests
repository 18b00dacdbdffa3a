// The store mustn't return a record that the rules, as they're written, rule out by what it can
// run. The model here works on the rules themselves, so nothing that tightening does can mislead
// it.
import random { Rng }
import residual { Comparison, Condition, Facts, Operand, Operator, Rule, RuleSet, Store, Value }

import ./helpers { pick }
import ./model { Verdict, compared }

// A record as the store sees it, with the facts that were known when the filter was made.
data View { store: Store, known: Facts, row: Facts }

fn View.could_allow(self, rules: RuleSet<Verdict>) -> Bool {
  var could = rules.otherwise == :allow, has_later_way = could
  for rule in reverse rules.rules {
    if rule.outcome != :allow {
      could = could and @could_be(rule.when, false)
    } else if not @is_known_false(rule.when) {
      could = could or @could_be(rule.when, true) or (has_later_way and not @store.can_or)
      has_later_way = true
    }
  }

  could
}

fn View.is_known_false(self, condition: Condition) -> Bool {
  not View { ..self, store: Store { fields: [] } }.could_be(condition, true)
}

fn View.could_be(self, condition: Condition, answer: Bool) -> Bool {
  match condition {
    :constant(constant) => constant == answer
    :compare(comparison) =>
      not @can_ask(comparison, answer) or model.is_met(condition, @known, @row) == answer
    :negated(inner) => @could_be(inner, not answer)
    :all_of(parts) | :any_of(parts) => if (condition is :all_of(_)) == answer {
      parts.all(part => @could_be(part, answer))
    } else {
      not @store.can_or or parts.any(part => @could_be(part, answer))
    }
  }
}

// The drawn comparisons have an open field on the left, unless they have none at all.
fn View.can_ask(self, comparison: Comparison, answer: Bool) -> Bool {
  open = [comparison.left, comparison.right].filter_map(operand => @open_field(operand))
  open.is_empty()
    or (open.all(field => @store.fields.has(field))
      and @store.operators.has(comparison.operator)
      and (answer or @store.can_negate)
      and (open.size == 1 or @store.can_compare_fields))
}

fn View.open_field(self, operand: Operand) -> Text? {
  if operand is :field(name) and not @known.has(name) { name } else { none }
}

fn is_likely(edit rng: Rng) -> Bool { rng.below(4) > 0 }

// The store has `a` and `b` but not `x`, and `k` is known.
fn comparison(edit rng: Rng) -> Condition {
  left = Operand.field(pick(edit rng, ["a", "a", "b", "x", "x"]))
  operator = pick(edit rng, [Operator.equal, :equal, :less, :at_most, :greater, :at_least])
  match rng.below(8) {
    0 => compared(:field("k"), :equal, :value(:number(rng.below(2))))
    1 => compared(left, :is_in, :value(:list(List.filled_by(1 + rng.below(2), n => :number(n)))))
    2..=4 => compared(left, operator, :field(pick(edit rng, ["a", "b", "x", "k"])))
    else => compared(left, operator, :value(:number(rng.below(3))))
  }
}

// Sets the same limit on `a` and on `x`, and ties the two together, so that one limit may follow
// from the other.
fn echo(edit rng: Rng) -> Condition {
  operator = pick(edit rng, [Operator.equal, :less, :at_least])
  limit = Operand.value(:number(rng.below(3)))
  var parts: List<Condition> = [
    compared(:field("a"), operator, limit),
    compared(:field("x"), operator, limit),
    compared(:field("a"), pick(edit rng, [Operator.equal, :at_least]), :field("x")),
  ]

  rng.shuffle(edit parts)
  :all_of(parts)
}

fn condition(edit rng: Rng, depth: Int) -> Condition {
  if depth == 0 {
    return if rng.below(8) == 0 { echo(edit rng) } else { comparison(edit rng) }
  }

  parts = List.filled_by(1 + rng.below(3), _ => condition(edit rng, rng.below(depth)))
  match rng.below(5) {
    0 => :any_of(parts)
    1 => :negated(:all_of(parts))
    else => :all_of(parts)
  }
}

// Some lists are long enough to be halved. Their later rules each have a field of their own, so
// that they stay alive.
fn rule_set(edit rng: Rng) -> RuleSet<Verdict> {
  var rules = List.filled_by(1 + rng.below(4), _ => Rule {
    when: condition(edit rng, 2),
    outcome: pick(edit rng, [Verdict.allow, :deny]),
  })

  for n in 0..pick(edit rng, [0, 0, 0, 0, 0, 0, 0, 40]) {
    own = compared(:field("y{n}"), :equal, :value(:null))
    rules.push(Rule {
      when: :all_of([comparison(edit rng), own]),
      outcome: pick(edit rng, [Verdict.allow, :deny]),
    })
  }

  RuleSet { rules, otherwise: if is_likely(edit rng) { :deny } else { :allow } }
}

fn some_store(edit rng: Rng) -> Store {
  if rng.below(3) == 0 { return Store { fields: ["a", "b"] } }
  Store {
    fields: ["a", "b"],
    operators: Operator.all.filter(_ => rng.below(3) > 0),
    can_compare_fields: is_likely(edit rng),
    can_negate: is_likely(edit rng),
    can_or: rng.below(2) == 0,
  }
}

const values: List<Value> = [:null, :number(-1), :number(0), :number(1), :number(2), :number(3)]

// Few draws lose anything by tightening, so each run makes many.
test "the store excludes each record that it can tell the rules don't allow" (seed: Int) {
  var rng = random.new(seed)
  known: Facts = Map.of_pairs([("k", :number(1))])
  rows: List<Facts> = values.flat_map(a => values.map(b => Map.of_pairs([("a", a), ("b", b)])))
  for _ in 0..25 {
    store = some_store(edit rng)
    rules = rule_set(edit rng)
    filter = rules.filter_for(:allow, known, store, effort: pick(edit rng, [0, 10_000, 10_000]))
    for row in rows {
      if filter.in_store.holds(row) { expect View { store, known, row }.could_allow(rules) }
    }
  }
}
