// Splits a condition into a part that a store can evaluate, and a part to check afterward.
import json { Json }

import ./condition { Comparison, Condition, Facts, Operand }
import ./fold { any_mentions, group_is_true }
import ./indexing
import ./knowledge { Knowledge }
import ./search { Premises }
import ./simplify { simplify }
import ./value { Operator }
import ./work { Effort, ItemBudget }

// What a store can evaluate. Every store is taken to have "and".
pub data Store {
  fields: List<Text>,
  operators: List<Operator> = Operator.all,
  can_compare_fields: Bool = true,
  // Whether it can find the records that fail a comparison, including those where a field is null.
  can_negate: Bool = true,
  can_or: Bool = true,
}

// A record qualifies if it meets both parts.
pub data Filter is Json { in_store: Condition, afterward: Condition }

// The terms of the promise that a store is only asked what it can answer.
pub spec fn Store.understands(self, condition: Condition) -> Bool {
  match condition {
    :constant(_) => true
    :compare(comparison) => @operators.has(comparison.operator)
      and (every field: Text {
        if comparison.mentions(field) { @fields.has(field) }
      })
      and (@can_compare_fields or comparison.left is :value(_) or comparison.right is :value(_))
    :negated(inner) => @can_negate and inner is :compare(_) and @understands(inner)
    :all_of(parts) => every part in parts { @understands(part) }
    :any_of(parts) => @can_or and every part in parts { @understands(part) }
  }
}

pub spec fn Store.understands_each(self, parts: [Condition]) -> Bool {
  every part in parts { @understands(part) }
}

// Whether the condition would be true if all that the store can't evaluate were. If so, the record
// has to be fetched to find out.
pub spec fn Store.must_fetch(self, condition: Condition, record: Facts) -> Bool {
  claim if @understands(condition) { result == condition.is_true(record) }
  claim if condition.is_true(record) { result }

  match condition {
    :all_of(parts) => every part in parts { @must_fetch(part, record) }
    :any_of(parts) if @can_or => any part in parts { @must_fetch(part, record) }
    else => not @understands(condition) or condition.is_true(record)
  }
}

// Whether the store could have checked this condition, or one of the parts that "and" joins in it.
pub spec fn Store.understands_a_part_of(self, condition: Condition) -> Bool {
  match condition {
    :constant(_) => false
    :all_of(parts) => any part in parts { @understands(part) }
    else => @understands(condition)
  }
}

// `as_written` is the same condition before it was tightened. The store gets what it can run of
// both, since tightening may drop one of its comparisons for following from others that it can't
// run, or bring in an operator that it lacks. They should be in normal form, or it gets less.
pub fn split(
  condition: Condition,
  as_written: Condition,
  store: Store,
  effort: Size,
  rule_count: Size = 1,
) -> Filter {
  claim every record: Facts {
    if condition.is_true(record) == as_written.is_true(record) {
      condition.is_true(record)
          == (result.in_store.is_true(record) and result.afterward.is_true(record))
        and result.in_store.is_true(record)
          == (store.must_fetch(condition, record) and store.must_fetch(as_written, record))
    }
  }

  claim every field: Text {
    if result.in_store.mentions(field) or result.afterward.mentions(field) {
      condition.mentions(field) or as_written.mentions(field)
    }
  }

  claim if condition.is_normal() and as_written.is_normal() {
    result.in_store.is_normal() and result.afterward.is_normal()
  }

  claim store.understands(result.in_store)
  claim if store.understands(condition) { result.afterward == :constant(true) }
  claim if condition.is_normal() { not store.understands_a_part_of(result.afterward) }

  if store.can_run(condition) {
    return Filter { in_store: condition, afterward: :constant(true) }
  }

  var left_over = fold.parts_of(true, condition)
  left_over.retain(part => not store.can_run(part))

  total_effort = Effort.for_rules(rule_count, effort)
  loose = both(store.loosened(condition), store.loosened(as_written), effort, total_effort)

  // Tightening can bring in another operator, as when a range of one value becomes `==`.
  tight = simplify(loose, Knowledge(), ItemBudget.for_rules(rule_count, effort))
  Filter {
    in_store: if store.can_run(tight) { tight } else { loose },
    afterward: fold.all_of(left_over),
  }
}

// Gives the store's part those of the indexable comparisons that its indexes need, though they
// exclude no more records.
pub fn Store.with_indexable(
  self,
  in_store: Condition,
  take indexable: Set<Condition>,
  as_written: Condition,
  effort: Size,
) -> Condition {
  claim every record: Facts {
    if result.is_true(record) { in_store.is_true(record) }
  }

  claim every record: Facts {
    if in_store.is_true(record) and @must_fetch(as_written, record) { result.is_true(record) }
  }

  claim every field: Text {
    if result.mentions(field) { in_store.mentions(field) }
  }

  claim if in_store.is_normal() { result.is_normal() }
  claim if @understands(in_store) { @understands(result) }

  indexable.retain(comparison => @can_run(comparison))
  lost = indexing.lost(indexable, in_store, @loosened(as_written), effort)
  if lost.is_empty() { return in_store }
  fewest = indexing.beside(in_store, lost)
  fold.all_of([in_store, if @can_run(fewest) { fewest } else { fold.all_of(lost) }])
}

// Joins two conditions by "and", leaving out the second where it's seen to add nothing.
fn both(first: Condition, take second: Condition, effort: Size, take total: Effort) -> Condition {
  claim every record: Facts {
    result.is_true(record) == (first.is_true(record) and (old second).is_true(record))
  }

  claim every field: Text {
    if result.mentions(field) { first.mentions(field) or (old second).mentions(field) }
  }

  claim if first.is_normal() and (old second).is_normal() { result.is_normal() }
  claim every store: Store {
    if store.understands(first) and store.understands(old second) { store.understands(result) }
  }

  present = Set.of(fold.parts_of(true, first))
  var parts = fold.parts_of(true, second)
  parts.retain(part => not present.has(part))
  added = fold.all_of(parts)

  var premises = Premises()
  premises.add(fold.opposite(added))
  if premises.rule_out_by_cases(first, effort, edit total) {
    first
  } else {
    fold.all_of([first, added])
  }
}

// Takes whatever the store can't evaluate to be true. That can only let more records through,
// because nothing is replaced inside a negation.
fn Store.loosened(self, condition: Condition) -> Condition {
  claim @is_looser(result, condition)

  // The parts that are left to the store alone are still in force.
  claim every record: Facts {
    if result.is_true(record) and condition is :all_of(parts) {
      every part in parts {
        if @understands(part) { part.is_true(record) }
      }
    }
  }

  if @can_run(condition) { return condition }
  match condition {
    :all_of(parts) => fold.all_of(@each_loosened(parts))
    :any_of(parts) if @can_or => fold.any_of(@each_loosened(parts))
    else => :constant(true)
  }
}

fn Store.each_loosened(self, parts: [Condition]) -> List<Condition> {
  claim result.size == parts.size
  claim every at, part in parts { @is_looser(result[at], part) }

  var loose = List<Condition>()
  for part in parts { loose.push(@loosened(part)) }

  loose
}

spec fn Store.is_looser(self, loose: Condition, exact: Condition) -> Bool {
  @understands(loose)
    and (every record: Facts {
      if exact.is_true(record) { loose.is_true(record) }
    })
    and (every record: Facts { loose.is_true(record) == @must_fetch(exact, record) })
    and (if @understands(exact) { loose == exact })
    and (if exact.is_normal() { loose.is_normal() })
    and every field: Text {
      if loose.mentions(field) { exact.mentions(field) }
    }
}

fn Store.can_run(self, condition: Condition) -> Bool {
  claim result == @understands(condition)

  match condition {
    :constant(_) => true
    :compare(comparison) => @can_compare(comparison)
    :negated(:compare(comparison)) => @can_negate and @can_compare(comparison)
    :negated(_) => false
    :all_of(parts) => parts.all(part => @can_run(part))
    :any_of(parts) => @can_or and parts.all(part => @can_run(part))
  }
}

fn Store.can_compare(self, comparison: Comparison) -> Bool {
  Comparison { left, operator, right } = comparison
  if left is :field(_) and right is :field(_) and not @can_compare_fields { return false }
  @operators.has(operator) and @can_read(left) and @can_read(right)
}

fn Store.can_read(self, operand: Operand) -> Bool {
  match operand {
    :field(name) => @fields.has(name)
    :value(_) => true
  }
}
