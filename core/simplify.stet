// Tightens a condition, by simplifying each part in the light of its neighbors.
import ./condition { Comparison, Condition, Facts, Operand, value_of }
import ./fold { any_mentions, are_normal, group_is_true }
import ./knowledge { Knowledge }
import ./value { Operator, Value }
import ./work { ItemBudget }
import ./range

// A round can leave something for the next to tidy, but seldom for a third. Stopping early only
// leaves the condition a little longer.
const max_rounds = 4

// The condition should be in normal form, or less of it is simplified. `budget` limits the work on
// long ranges, and once that's spent, what they would have settled is kept.
pub fn simplify(
  condition: Condition,
  take knowledge: Knowledge,
  take budget: ItemBudget = ItemBudget.for_rules(rule_count: 1, effort: 0),
) -> Condition {
  claim every record: Facts {
    if (old knowledge).fits(record) { result.is_true(record) == condition.is_true(record) }
  }

  claim every field: Text {
    if result.mentions(field) { condition.mentions(field) }
  }

  claim if condition.is_normal() { result.is_normal() }

  var current = copy condition
  for _ in 0..max_rounds {
    // A sweep reverses each group. So after two, every part has been seen from both sides, and is
    // back in its place.
    reversed = sweep(current, edit knowledge, edit budget)
    next = sweep(reversed, edit knowledge, edit budget)
    if next == current { break }
    current = next
  }

  current
}

fn sweep(condition: Condition, edit knowledge: Knowledge, edit budget: ItemBudget) -> Condition {
  claim every record: Facts {
    if (old knowledge).fits(record) {
      knowledge.fits(record) and result.is_true(record) == condition.is_true(record)
    }
  }

  claim every field: Text {
    if result.mentions(field) { condition.mentions(field) }
  }

  claim if condition.is_normal() { result.is_normal() }

  match condition {
    :compare(comparison) | :negated(:compare(comparison)) => {
      if not knowledge.is_quick(comparison) { knowledge.pay_or_forget(comparison, edit budget) }
      tighten(comparison, condition is :compare(_), knowledge)
    }
    :all_of(parts) => sweep_group(true, parts, knowledge.about(parts), edit budget)
    :any_of(parts) => sweep_group(false, parts, knowledge.about(parts), edit budget)
    :constant(_) | :negated(_) => condition
  }
}

// A part of an "and" only matters where the others are true, and a part of an "or" where they're
// false. So each is simplified on that assumption about the ones that were swept before it.
fn sweep_group(
  needs_all: Bool,
  parts: [Condition],
  take assumed: Knowledge,
  edit budget: ItemBudget,
) -> Condition {
  claim every record: Facts {
    if (old assumed).fits(record) {
      result.is_true(record) == group_is_true(needs_all, parts, record)
    }
  }

  claim every field: Text {
    if result.mentions(field) { any_mentions(parts, field) }
  }

  claim if are_normal(parts) { result.is_normal() }

  var kept = List<Condition>()
  for at, part in reverse parts {
    invariant every record: Facts {
      if (old assumed).fits(record) {
        group_is_true(needs_all, kept, record) == group_is_true(needs_all, parts[at..], record)
          and if group_is_true(needs_all, kept, record) == needs_all { assumed.fits(record) }
      }
    }

    simpler = sweep(part, edit assumed, edit budget)
    if simpler == :constant(not needs_all) { return simpler }
    assumed.learn_within(simpler, needs_all, edit budget)
    kept.push(simpler)
  }

  fold.group(needs_all, kept)
}

// The simplest way to say that a comparison has this answer, given what's known.
fn tighten(comparison: Comparison, answer: Bool, knowledge: Knowledge) -> Condition {
  claim every record: Facts {
    if knowledge.fits(record) {
      result.is_true(record) == (comparison.is_true(record) == answer)
    }
  }

  claim every field: Text {
    if result.mentions(field) { comparison.mentions(field) }
  }

  claim result.is_normal()

  if knowledge.answer_to(comparison) is some(settled) { return :constant(settled == answer) }
  Comparison { left, operator, right } = comparison
  (:field(field), :value(constant)) = (left, right) else {
    // As `a < b` becomes `b > 5` where `a == 5`.
    simpler = Comparison {
      left: resolved(left, knowledge),
      operator,
      right: resolved(right, knowledge),
    }

    return fold.fold_comparison(simpler, not answer)
  }

  // As `x <= 5` becomes `x == 5` where `x >= 5`.
  if knowledge.passing(field, operator, constant, answer) is :only(value) {
    return compare(field, :equal, value, true)
  }

  range = knowledge.range_of(field)
  if operator == :is_in and constant is :list(items) {
    possible = items.filter(item => range.has(item))
    if possible is [only] { return compare(field, :equal, only, answer) }
    return compare(field, :is_in, :list(possible), answer)
  }

  // `not (x < 5)` is only `x >= 5` where x is sure to be a number.
  if not answer and operator.complement() is some(complement) and range.is_ordered_with(constant) {
    return compare(field, complement, constant, true)
  }

  compare(field, operator, constant, answer)
}

// Replaces a field that can only have one value by that value.
fn resolved(operand: Operand, knowledge: Knowledge) -> Operand {
  claim result == operand or result is :value(_)
  claim every record: Facts {
    if knowledge.fits(record) { result.value_in(record) == operand.value_in(record) }
  }

  :field(field) = operand else return operand
  if knowledge.range_of(field).shared_with(range.everything) is :only(value) {
    :value(value)
  } else {
    operand
  }
}

fn compare(field: Text, operator: Operator, take constant: Value, answer: Bool) -> Condition {
  claim every record: Facts {
    result.is_true(record) == (operator.holds(value_of(record, field), old constant) == answer)
  }

  claim every other: Text {
    if result.mentions(other) { other == field }
  }

  claim result.is_normal()

  comparison = Comparison { left: :field(field), operator, right: :value(constant) }
  fold.fold_comparison(comparison, not answer)
}
