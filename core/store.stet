// Splits a condition into a part that a store can evaluate, and a part to check afterward.
import json { Json }

import ./condition { Comparison, Condition, Facts, Operand }
import ./fold { any_mentions, group_is_true }
import ./indexing
import ./knowledge { Knowledge }
import ./search { Premises }
import ./simplify { simplify }
import ./value { Operator }
import ./work { Effort, ItemBudget }

// What a store can evaluate. Every store is taken to have "and".
pub data Store {
  fields: List<Text>,
  operators: List<Operator> = Operator.all,
  can_compare_fields: Bool = true,
  // Whether it can find the records that fail a comparison, including those where a field is null.
  can_negate: Bool = true,
  can_or: Bool = true,
}

// A record qualifies if it meets both parts.
pub data Filter is Json { in_store: Condition, afterward: Condition }

// The terms of the promise that a store is only asked what it can answer.
pub spec fn Store.understands(self, condition: Condition) -> Bool {
  match condition {
    :constant(_) => true
    :compare(comparison) => @operators.has(comparison.operator)
      and (every field: Text {
        if comparison.mentions(field) { @fields.has(field) }
      })
      and (@can_compare_fields or comparison.left is :value(_) or comparison.right is :value(_))
    :negated(inner) => @can_negate and inner is :compare(_) and @understands(inner)
    :all_of(parts) => every part in parts { @understands(part) }
    :any_of(parts) => @can_or and every part in parts { @understands(part) }
  }
}

pub spec fn Store.understands_each(self, parts: [Condition]) -> Bool {
  every part in parts { @understands(part) }
}

// Whether the condition would be true if all that the store can't evaluate were. If so, the record
// has to be fetched to find out.
pub spec fn Store.must_fetch(self, condition: Condition, record: Facts) -> Bool {
  claim if @understands(condition) { result == condition.is_true(record) }
  claim if condition.is_true(record) { result }

  match condition {
    :all_of(parts) => every part in parts { @must_fetch(part, record) }
    :any_of(parts) if @can_or => any part in parts { @must_fetch(part, record) }
    else => not @understands(condition) or condition.is_true(record)
  }
}

// Whether the store could have checked this condition, or one of the parts that "and" joins in it.
pub spec fn Store.understands_a_part_of(self, condition: Condition) -> Bool {
  match condition {
    :constant(_) => false
    :all_of(parts) => any part in parts { @understands(part) }
    else => @understands(condition)
  }
}

// What some rules say of one outcome, before anything is tightened.
pub data Written {
  condition: Condition,
  // The rules' comparisons that an index can search by, in the order that they were written.
  indexable: Set<Condition>,
  rule_count: Size,
}

// Makes a filter from the tightened and the written form of one condition. They should be in normal
// form, or the store gets less.
pub fn split(
  take tightened: Condition,
  take written: Written,
  store: Store,
  effort: Size,
) -> Filter {
  spec condition = old tightened
  spec as_written = (old written).condition

  claim every record: Facts {
    if condition.is_true(record) == as_written.is_true(record) {
      condition.is_true(record)
          == (result.in_store.is_true(record) and result.afterward.is_true(record))
        and result.in_store.is_true(record)
          == (store.must_fetch(condition, record) and store.must_fetch(as_written, record))
    }
  }

  claim every field: Text {
    if result.in_store.mentions(field) or result.afterward.mentions(field) {
      condition.mentions(field) or as_written.mentions(field)
    }
  }

  claim if condition.is_normal() and as_written.is_normal() {
    result.in_store.is_normal() and result.afterward.is_normal()
  }

  claim store.understands(result.in_store)
  claim if store.understands(condition) { result.afterward == :constant(true) }
  claim if condition.is_normal() { not store.understands_a_part_of(result.afterward) }

  loose_written = store.loosened(written.condition)
  (share, afterward) = if store.can_run(tightened) {
    (tightened, Condition.constant(true))
  } else {
    left_over = store.left_over(tightened)
    (store.share_of(tightened, loose_written, effort, written.rule_count), left_over)
  }

  Filter {
    in_store: store.with_indexable(share, written.indexable, loose_written, effort),
    afterward,
  }
}

// The parts of an "and" that the store can't run whole.
fn Store.left_over(self, condition: Condition) -> Condition {
  var parts = fold.parts_of(true, condition)
  parts.retain(part => not @can_run(part))
  fold.all_of(parts)
}

// All that the store can run of a condition. It gets that of the written form too, since tightening
// may drop one of its comparisons for following from others that it can't run, or bring in an
// operator that it lacks.
fn Store.share_of(
  self,
  take tightened: Condition,
  loose_written: Condition,
  effort: Size,
  rule_count: Size,
) -> Condition {
  loose = both(@loosened(tightened), loose_written, effort, Effort.for_rules(rule_count, effort))

  // Tightening can bring in another operator, as when a range of one value becomes `==`.
  tight = simplify(loose, Knowledge(), ItemBudget.for_rules(rule_count, effort))
  if @can_run(tight) { tight } else { loose }
}

// The store's share, and then those of the indexable comparisons that its indexes need, though they
// exclude no more records.
fn Store.with_indexable(
  self,
  share: Condition,
  take indexable: Set<Condition>,
  loose_written: Condition,
  effort: Size,
) -> Condition {
  claim every record: Facts {
    if result.is_true(record) { share.is_true(record) }
  }

  claim every record: Facts {
    if share.is_true(record) and loose_written.is_true(record) { result.is_true(record) }
  }

  claim every field: Text {
    if result.mentions(field) { share.mentions(field) }
  }

  claim if share.is_normal() { result.is_normal() }
  claim if @understands(share) { @understands(result) }

  indexable.retain(comparison => @can_run(comparison))
  lost = indexing.lost(indexable, share, loose_written, effort)
  if lost.is_empty() { return share }
  fewest = indexing.beside(share, lost)
  fold.all_of([share, if @can_run(fewest) { fewest } else { fold.all_of(lost) }])
}

// Joins two conditions by "and", leaving out the second where it's seen to add nothing.
fn both(first: Condition, second: Condition, effort: Size, take total: Effort) -> Condition {
  claim every record: Facts {
    result.is_true(record) == (first.is_true(record) and second.is_true(record))
  }

  claim every field: Text {
    if result.mentions(field) { first.mentions(field) or second.mentions(field) }
  }

  claim if first.is_normal() and second.is_normal() { result.is_normal() }
  claim every store: Store {
    if store.understands(first) and store.understands(second) { store.understands(result) }
  }

  present = Set.of(fold.parts_of(true, first))
  var parts = fold.parts_of(true, second)
  parts.retain(part => not present.has(part))
  added = fold.all_of(parts)

  var premises = Premises()
  premises.add(fold.opposite(added))
  if premises.rule_out_by_cases(first, effort, edit total) {
    first
  } else {
    fold.all_of([first, added])
  }
}

// Takes whatever the store can't evaluate to be true. That can only let more records through,
// because nothing is replaced inside a negation.
// allow(deep-input): it only goes as deep as the condition does.
fn Store.loosened(self, take condition: Condition) -> Condition {
  claim @is_looser(result, old condition)
  claim terminates

  // The parts that are left to the store alone are still in force.
  claim every record: Facts {
    if result.is_true(record) and (old condition) is :all_of(parts) {
      every part in parts {
        if @understands(part) { part.is_true(record) }
      }
    }
  }

  if @can_run(condition) { return condition }
  match take condition {
    :all_of(parts) => fold.all_of(@each_loosened(parts))
    :any_of(parts) if @can_or => fold.any_of(@each_loosened(parts))
    else => :constant(true)
  }
}

fn Store.each_loosened(self, take parts: List<Condition>) -> List<Condition> {
  claim result.size == (old parts).size
  claim every at, part in old parts { @is_looser(result[at], part) }

  var loose = List<Condition>()
  for part in take parts { loose.push(@loosened(part)) }

  loose
}

spec fn Store.is_looser(self, loose: Condition, exact: Condition) -> Bool {
  @understands(loose)
    and (every record: Facts {
      if exact.is_true(record) { loose.is_true(record) }
    })
    and (every record: Facts { loose.is_true(record) == @must_fetch(exact, record) })
    and (if @understands(exact) { loose == exact })
    and (if exact.is_normal() { loose.is_normal() })
    and every field: Text {
      if loose.mentions(field) { exact.mentions(field) }
    }
}

fn Store.can_run(self, condition: Condition) -> Bool {
  claim result == @understands(condition)

  match condition {
    :constant(_) => true
    :compare(comparison) => @can_compare(comparison)
    :negated(:compare(comparison)) => @can_negate and @can_compare(comparison)
    :negated(_) => false
    :all_of(parts) => parts.all(part => @can_run(part))
    :any_of(parts) => @can_or and parts.all(part => @can_run(part))
  }
}

fn Store.can_compare(self, comparison: Comparison) -> Bool {
  Comparison { left, operator, right } = comparison
  if left is :field(_) and right is :field(_) and not @can_compare_fields { return false }
  @operators.has(operator) and @can_read(left) and @can_read(right)
}

fn Store.can_read(self, operand: Operand) -> Bool {
  match operand {
    :field(name) => @fields.has(name)
    :value(_) => true
  }
}
