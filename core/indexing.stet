// A comparison is indexable if it's of a field with a value, and an index can search by it.
// Tightening drops one that follows from what's said of other fields, but an index only sees its
// own field's comparisons. So this finds the ones that a store should be given back.
import ./condition { Comparison, Condition, Facts }
import ./fold { any_mentions, are_normal, group_is_true }
import ./knowledge { Knowledge }
import ./search { Premises }
import ./simplify { simplify }
import ./work { Effort, effort_to_copy }

// The field whose index could search by a condition, or none if it isn't indexable.
fn indexed_field(condition: Condition) -> read Text? {
  claim if result is some(field) {
    condition.is_normal() and every other: Text {
      if condition.mentions(other) { other == field }
    }
  }

  match condition {
    :compare(Comparison { left: :field(field), right: :value(_), .. }) => field
    :negated(:compare(Comparison { left: :field(field), operator, right: :value(_) }))
      if operator.is_ordering() => field
    else => none
  }
}

fn is_indexable(condition: Condition) -> Bool { indexed_field(condition) is not none }

// The condition should be in normal form, or some of its comparisons are missed.
pub fn add_indexable(edit comparisons: Set<Condition>, condition: Condition) {
  match condition {
    :all_of(parts) | :any_of(parts) => for part in parts { add_indexable(edit comparisons, part) }
    else => if is_indexable(condition) { comparisons.add(condition) }
  }
}

// Adds the indexable comparisons that are written on every way to meet a condition.
fn add_common(edit comparisons: Set<Condition>, condition: Condition) {
  claim every record: Facts {
    if condition.is_true(record) {
      every comparison in comparisons {
        (old comparisons).has(comparison) or comparison.is_true(record)
      }
    }
  }

  match condition {
    :all_of(parts) => for part in parts { add_common(edit comparisons, part) }
    :any_of(parts) if not parts.is_empty() => {
      var shared = common_to(parts[0])
      for other in parts[1..] {
        if shared.is_empty() { break }
        shared.retain_all(common_to(other))
      }

      comparisons.add_all(shared)
    }
    else => if is_indexable(condition) { comparisons.add(condition) }
  }
}

fn common_to(condition: Condition) -> Set<Condition> {
  claim every record: Facts {
    if condition.is_true(record) {
      every comparison in result { comparison.is_true(record) }
    }
  }

  var comparisons = Set<Condition>()
  add_common(edit comparisons, condition)
  comparisons
}

// Adds the fields that are compared with other fields.
fn add_tied(edit fields: Set<Text>, condition: Condition) {
  match condition {
    :compare(Comparison { left: :field(left), right: :field(right), .. }) => {
      fields.add(left)
      fields.add(right)
    }
    :negated(inner) => add_tied(edit fields, inner)
    :all_of(parts) | :any_of(parts) => for part in parts { add_tied(edit fields, part) }
    :constant(_) | :compare(_) => {}
  }
}

// A comparison is nearly always lost through a tie between its field and another. So the tied
// fields get enough effort for this many to each have a pass over the written condition and a full
// search.
const searches_for_tied = 10

// The other fields have most of a usual filter's comparisons, and seldom lose one. So that they add
// little to its time, they all share the effort of one search, divided by this.
const divisor_for_untied = 20

// Those of the indexable comparisons that a record has to meet if it meets both conditions, but
// that an index wouldn't see in the tightened one. Each that's written on every way is found, and
// the others as far as a search can afford.
pub fn lost(
  take indexable: Set<Condition>,
  tightened: Condition,
  as_written: Condition,
  effort: Size,
) -> List<Condition> {
  claim every record: Facts {
    if tightened.is_true(record) and as_written.is_true(record) {
      group_is_true(true, result, record)
    }
  }

  claim every field: Text {
    if any_mentions(result, field) { tightened.mentions(field) }
  }

  claim every comparison in result { (old indexable).has(comparison) and comparison.is_normal() }

  (present, fields) = (common_to(tightened), tightened.fields())
  var tied = Set<Text>(), of_tied = List<Condition>(), of_untied = List<Condition>()
  add_tied(edit tied, tightened)
  for comparison in take indexable.into_list() {
    field = indexed_field(comparison) else continue
    if not fields.has(field) or present.has(comparison) { continue }
    if tied.has(field) { of_tied.push(comparison) } else { of_untied.push(comparison) }
  }

  forms = Forms { tightened, as_written, on_every_way: common_to(as_written) }
  for_tied = effort_to_copy(as_written).saturating_add(effort).saturating_mul(searches_for_tied)
  forms.lost_among(of_tied, effort, Effort(for_tied))
    + forms.lost_among(of_untied, effort, Effort(effort / divisor_for_untied))
}

// The two forms of one condition, and the comparisons that are written on every way to meet it.
type Forms { tightened: read Condition, as_written: read Condition, on_every_way: Set<Condition> }

// Each search gets `effort`, and they're all paid for from `total`.
fn Forms.lost_among(
  self,
  candidates: [Condition],
  effort: Size,
  take total: Effort,
) -> List<Condition> {
  claim every record: Facts {
    if @tightened.is_true(record)
        and @as_written.is_true(record)
        and every common in @on_every_way { common.is_true(record) } {
      group_is_true(true, result, record)
    }
  }

  claim every comparison in result { candidates.has(comparison) }

  var found = List<Condition>()
  for comparison in candidates {
    is_on_every_way = @on_every_way.has(comparison)
    if total.is_spent() and not is_on_every_way { continue }

    var failing = Premises()
    failing.add(fold.opposite(comparison))

    // An index already sees a comparison that follows from its own field's others.
    if failing.plainly_rules_out(@tightened, edit total) { continue }
    if is_on_every_way
        or failing.plainly_rules_out(@as_written, edit total)
        or failing.rule_out_by_cases(@tightened, effort, edit total) {
      found.push(comparison)
    }
  }

  found
}

// Joins indexable comparisons by "and", without what each field's others say, here or in the
// condition that they're to go beside. `contains` always stays, since it has a kind of index to
// itself.
pub fn beside(condition: Condition, comparisons: [Condition]) -> Condition {
  claim every record: Facts {
    if condition.is_true(record) {
      result.is_true(record) == group_is_true(true, comparisons, record)
    }
  }

  claim every field: Text {
    if result.mentions(field) { any_mentions(comparisons, field) }
  }

  claim if are_normal(comparisons) { result.is_normal() }

  var known = Knowledge()
  known.learn(:all_of(fold.parts_of(true, condition).filter(is_indexable)), true)
  others = fold.all_of(comparisons.filter(comparison => not is_contains(comparison)))
  fold.all_of([simplify(others, known), fold.all_of(comparisons.filter(is_contains))])
}

fn is_contains(comparison: Condition) -> Bool {
  comparison is :compare(Comparison { operator: :contains, .. })
}
