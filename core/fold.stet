// Puts known facts into a condition, and folds the constants that result. What comes out is in
// normal form, as `Condition.is_normal` defines it.
import ./condition { Comparison, Condition, Facts, Operand, value_of }
import ./store { Store }

// Whether this record is one way of filling in the fields that aren't known.
pub spec fn agrees(record: Facts, known: Facts) -> Bool {
  every field: Text {
    if known.has(field) { value_of(record, field) == value_of(known, field) }
  }
}

pub fn fill_in(condition: Condition, known: Facts) -> Condition {
  claim every record: Facts {
    if agrees(record, known) { result.is_true(record) == condition.is_true(record) }
  }

  claim every field: Text {
    if result.mentions(field) { condition.mentions(field) and not known.has(field) }
  }

  claim result.is_normal()

  fold(condition, known, is_negated: false)
}

// The negation of a condition, in normal form.
pub fn opposite(condition: Condition) -> Condition {
  claim every record: Facts { result.is_true(record) != condition.is_true(record) }
  claim every field: Text {
    if result.mentions(field) { condition.mentions(field) }
  }

  claim result.is_normal()

  fold(condition, Facts(), is_negated: true)
}

fn fold(condition: Condition, known: Facts, is_negated: Bool) -> Condition {
  claim every record: Facts {
    if agrees(record, known) {
      result.is_true(record) == (condition.is_true(record) != is_negated)
    }
  }

  claim every field: Text {
    if result.mentions(field) { condition.mentions(field) and not known.has(field) }
  }

  claim result.is_normal()

  match condition {
    :constant(answer) => :constant(answer != is_negated)
    :compare(Comparison { left, operator, right }) => fold_comparison(
      Comparison { left: filled(left, known), operator, right: filled(right, known) },
      is_negated,
    )
    :negated(inner) => fold(inner, known, not is_negated)
    :all_of(parts) => fold_group(true, parts, known, is_negated)
    :any_of(parts) => fold_group(false, parts, known, is_negated)
  }
}

fn fold_group(needs_all: Bool, parts: [Condition], known: Facts, is_negated: Bool) -> Condition {
  claim every record: Facts {
    if agrees(record, known) {
      result.is_true(record) == (group_is_true(needs_all, parts, record) != is_negated)
    }
  }

  claim every field: Text {
    if result.mentions(field) { any_mentions(parts, field) and not known.has(field) }
  }

  claim result.is_normal()

  // This is a loop because the proof doesn't follow a recursive call inside a `map`.
  var folded = List<Condition>()
  for part in parts { folded.push(fold(part, known, is_negated)) }

  group(needs_all != is_negated, folded)
}

fn filled(operand: Operand, known: Facts) -> Operand {
  claim every record: Facts {
    if agrees(record, known) { result.value_in(record) == operand.value_in(record) }
  }

  if operand is :field(name) and known.get(name) is some(value) { :value(value) } else { operand }
}

pub fn fold_comparison(take comparison: Comparison, is_negated: Bool) -> Condition {
  claim every record: Facts {
    result.is_true(record) == ((old comparison).is_true(record) != is_negated)
  }

  claim every field: Text {
    if result.mentions(field) { (old comparison).mentions(field) }
  }

  claim result.is_normal()

  plain = with_field_first(comparison)
  if fixed_answer(plain) is some(answer) { return :constant(answer != is_negated) }
  if is_negated { :negated(:compare(plain)) } else { :compare(plain) }
}

fn with_field_first(take comparison: Comparison) -> Comparison {
  if comparison.left is :field(_) { return comparison }
  Comparison { left, operator, right } = take comparison
  Comparison { left: right, operator: operator.mirrored(), right: left }
}

// The answer, if it's the same for every record. `a <= a` has none, since it's false of a null.
fn fixed_answer(comparison: Comparison) -> Bool? {
  claim if result is some(answer) {
    every record: Facts { comparison.is_true(record) == answer }
  }

  Comparison { left, operator, right } = comparison
  match (left, right) {
    (:value(a), :value(b)) => operator.holds(a, b)
    (:field(a), :field(b)) if a == b and operator is :equal | :less | :greater => operator == :equal
    (:field(_), :value(value)) => match operator {
      :equal | :contains => none
      :less | :at_most | :greater | :at_least => if value.is_ordered() { none } else { false }
      :is_in => if value is :list([_, ..]) { none } else { false }
    }
    else => none
  }
}

pub fn all_of(take parts: List<Condition>) -> Condition { group(true, parts) }

pub fn any_of(take parts: List<Condition>) -> Condition { group(false, parts) }

// Whether all of the parts are true, if `needs_all`, or else whether any is.
pub spec fn group_is_true(needs_all: Bool, parts: [Condition], record: Facts) -> Bool {
  needs_all == every part in parts { part.is_true(record) == needs_all }
}

pub spec fn any_mentions(parts: [Condition], field: Text) -> Bool {
  any part in parts { part.mentions(field) }
}

pub spec fn are_normal(parts: [Condition]) -> Bool {
  every part in parts { part.is_normal() }
}

// Whether this may be a part of an "and" in normal form if `needs_all`, or else of an "or".
spec fn can_join(needs_all: Bool, part: Condition) -> Bool {
  part.is_normal()
    and if needs_all {
      part is not :constant(_) | :all_of(_)
    } else {
      part is not :constant(_) | :any_of(_)
    }
}

// Joins parts that are in normal form by "and" if `needs_all`, or else by "or". The two are mirror
// images: a part whose answer is `needs_all` makes no difference, and any other decides the group.
pub fn group(needs_all: Bool, take parts: List<Condition>) -> Condition {
  claim every record: Facts {
    result.is_true(record) == group_is_true(needs_all, old parts, record)
  }

  claim every field: Text {
    if result.mentions(field) { any_mentions(old parts, field) }
  }

  claim if are_normal(old parts) { result.is_normal() }
  claim every store: Store {
    if store.understands_each(old parts) and (needs_all or store.can_or) {
      store.understands(result)
    }
  }

  // Parts that need no folding are kept as they are.
  spec are_ready = every part in old parts { can_join(needs_all, part) }

  claim if are_ready and needs_all {
    match old parts {
      [] => result == :constant(true)
      [only] => result == only
      else => result is :all_of(joined) and joined == old parts
    }
  }

  var kept = List<Condition>()
  for at, part in take parts {
    invariant every record: Facts {
      group_is_true(needs_all, kept, record) == group_is_true(needs_all, (old parts)[..at], record)
    }

    invariant if are_normal(old parts) {
      every member in kept { can_join(needs_all, member) }
    }

    invariant if are_ready { kept == (old parts)[..at] }
    invariant every store: Store {
      if store.understands_each(old parts) { store.understands_each(kept) }
    }

    if part == :constant(not needs_all) { return part }
    kept.append(parts_of(needs_all, part))
  }

  if kept.is_empty() { return :constant(needs_all) }
  if kept.size == 1 { return kept.remove(0) }
  if needs_all { :all_of(kept) } else { :any_of(kept) }
}

// Undoes `group`. A condition of another kind is a group of one.
pub fn parts_of(needs_all: Bool, take condition: Condition) -> List<Condition> {
  claim every record: Facts {
    group_is_true(needs_all, result, record) == (old condition).is_true(record)
  }

  claim every field: Text {
    any_mentions(result, field) == (old condition).mentions(field)
  }

  claim if (old condition).is_normal() { are_normal(result) }

  match take condition {
    :constant(answer) if answer == needs_all => []
    :all_of(parts) if needs_all => parts
    :any_of(parts) if not needs_all => parts
    other => [other]
  }
}
