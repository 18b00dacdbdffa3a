// A comparison is indexable if it's of a field with a value, and an index can search by it.
// Tightening drops one that follows from what's said of other fields, but an index only sees its
// own field's comparisons. So this finds the ones that a store should be given back.
import ./condition { Comparison, Condition, Facts }
import ./fold { any_mentions, are_normal, group_is_true }
import ./knowledge { Knowledge }
import ./search { Premises }
import ./simplify { simplify }
import ./work { Effort, effort_to_copy }

// The field whose index could search by a condition, or none if it isn't indexable.
fn indexed_field(condition: Condition) -> read Text? {
  claim if result is some(field) {
    condition.is_normal() and every other: Text {
      if condition.mentions(other) { other == field }
    }
  }

  match condition {
    :compare(Comparison { left: :field(field), right: :value(_), .. }) => field
    :negated(:compare(Comparison { left: :field(field), operator, right: :value(_) }))
      if operator.is_ordering() => field
    else => none
  }
}

fn is_indexable(condition: Condition) -> Bool { indexed_field(condition) is not none }

// The condition should be in normal form, or some of its comparisons are missed.
pub fn add_indexable(edit comparisons: Set<Condition>, condition: Condition) {
  match condition {
    :all_of(parts) | :any_of(parts) => for part in parts { add_indexable(edit comparisons, part) }
    else => if is_indexable(condition) { comparisons.add(condition) }
  }
}

// Adds the indexable comparisons that are written on every way to meet a condition.
fn add_common(edit comparisons: Set<Condition>, condition: Condition) {
  claim every record: Facts {
    if condition.is_true(record) {
      every comparison in comparisons {
        (old comparisons).has(comparison) or comparison.is_true(record)
      }
    }
  }

  match condition {
    :all_of(parts) => for part in parts { add_common(edit comparisons, part) }
    :any_of(parts) if not parts.is_empty() => {
      var shared = common_to(parts[0])
      for other in parts[1..] {
        if shared.is_empty() { break }
        shared.retain_all(common_to(other))
      }

      comparisons.add_all(shared)
    }
    else => if is_indexable(condition) { comparisons.add(condition) }
  }
}

fn common_to(condition: Condition) -> Set<Condition> {
  claim every record: Facts {
    if condition.is_true(record) {
      every comparison in result { comparison.is_true(record) }
    }
  }

  var comparisons = Set<Condition>()
  add_common(edit comparisons, condition)
  comparisons
}

// Adds the fields that are compared with other fields.
fn add_tied(edit fields: Set<Text>, condition: Condition) {
  match condition {
    :compare(Comparison { left: :field(left), right: :field(right), .. }) => {
      fields.add(left)
      fields.add(right)
    }
    :negated(inner) => add_tied(edit fields, inner)
    :all_of(parts) | :any_of(parts) => for part in parts { add_tied(edit fields, part) }
    :constant(_) | :compare(_) => {}
  }
}

// Those of the comparisons that a record has to meet if it meets both conditions, but that an index
// wouldn't see in the tightened one. Each that's written on every way is found, and the others as
// far as a search can afford.
pub fn lost(
  comparisons: Set<Condition>,
  tightened: Condition,
  written: Condition,
  effort: Size,
) -> List<Condition> {
  claim every record: Facts {
    if tightened.is_true(record) and written.is_true(record) { group_is_true(true, result, record) }
  }

  claim every field: Text {
    if any_mentions(result, field) { tightened.mentions(field) }
  }

  claim every comparison in result { comparisons.has(comparison) and comparison.is_normal() }

  (present, needed, fields) = (common_to(tightened), common_to(written), tightened.fields())
  var tied = Set<Text>(), found = List<Condition>()
  add_tied(edit tied, tightened)

  // A field that's tied to no other seldom loses a comparison, so it gets far less of a search.
  ample = effort_to_copy(written).saturating_add(effort).saturating_mul(10)
  for (is_tied, allowed) in [(true, ample), (false, effort / 20)] {
    var total = Effort(allowed)
    for comparison in comparisons {
      field = indexed_field(comparison) else continue
      if tied.has(field) != is_tied or not fields.has(field) or present.has(comparison) { continue }
      is_needed = needed.has(comparison)
      if total.is_spent() and not is_needed { continue }

      var beyond = Premises()
      beyond.add(fold.opposite(comparison))

      // An index already sees a comparison that follows from its own field's comparisons.
      if beyond.plainly_rules_out(tightened, edit total) { continue }
      if is_needed
          or beyond.plainly_rules_out(written, edit total)
          or beyond.rule_out_by_cases(tightened, effort, edit total) {
        found.push(comparison)
      }
    }
  }

  found
}

// Joins indexable comparisons by "and", without what each field's others say, here or in the
// condition that they're to go beside. `contains` always stays, since it has a kind of index to
// itself.
pub fn beside(condition: Condition, comparisons: [Condition]) -> Condition {
  claim every record: Facts {
    if condition.is_true(record) {
      result.is_true(record) == group_is_true(true, comparisons, record)
    }
  }

  claim every field: Text {
    if result.mentions(field) { any_mentions(comparisons, field) }
  }

  claim if are_normal(comparisons) { result.is_normal() }

  var known = Knowledge()
  known.learn(:all_of(fold.parts_of(true, condition).filter(is_indexable)), true)
  others = fold.all_of(comparisons.filter(comparison => not is_contains(comparison)))
  fold.all_of([simplify(others, known), fold.all_of(comparisons.filter(is_contains))])
}

fn is_contains(comparison: Condition) -> Bool {
  comparison is :compare(Comparison { operator: :contains, .. })
}
