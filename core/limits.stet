// A limit is a comparison of a field with a value that an index can search by. Tightening drops one
// that follows from what's said of other fields, but an index only sees its own field's limits. So
// this finds the ones that a store should be given back.
import ./condition { Comparison, Condition, Facts }
import ./fold { any_mentions, are_normal, group_is_true }
import ./knowledge { Knowledge }
import ./search { Premises }
import ./simplify { simplify }
import ./work { Effort, effort_to_copy }

// The field that a condition limits, or none if it's no limit.
fn limited_by(condition: Condition) -> read Text? {
  claim if result is some(field) {
    condition.is_normal() and every other: Text {
      if condition.mentions(other) { other == field }
    }
  }

  match condition {
    :compare(Comparison { left: :field(field), right: :value(_), .. }) => field
    :negated(:compare(Comparison { left: :field(field), operator, right: :value(_) }))
      if operator.is_ordering() => field
    else => none
  }
}

fn is_limit(condition: Condition) -> Bool { limited_by(condition) is not none }

// The condition should be in normal form, or some of its limits are missed.
pub fn add_limits(edit limits: Set<Condition>, condition: Condition) {
  match condition {
    :all_of(parts) | :any_of(parts) => for part in parts { add_limits(edit limits, part) }
    else => if is_limit(condition) { limits.add(condition) }
  }
}

// Adds the limits that are written on every way to meet a condition.
fn add_common(edit limits: Set<Condition>, condition: Condition) {
  claim every record: Facts {
    if condition.is_true(record) {
      every limit in limits { (old limits).has(limit) or limit.is_true(record) }
    }
  }

  match condition {
    :all_of(parts) => for part in parts { add_common(edit limits, part) }
    :any_of(parts) if not parts.is_empty() => {
      var shared = common_to(parts[0])
      for other in parts[1..] {
        if shared.is_empty() { break }
        shared.retain_all(common_to(other))
      }

      limits.add_all(shared)
    }
    else => if is_limit(condition) { limits.add(condition) }
  }
}

fn common_to(condition: Condition) -> Set<Condition> {
  claim every record: Facts {
    if condition.is_true(record) {
      every limit in result { limit.is_true(record) }
    }
  }

  var limits = Set<Condition>()
  add_common(edit limits, condition)
  limits
}

// Adds the fields that are compared with other fields.
fn add_tied(edit fields: Set<Text>, condition: Condition) {
  match condition {
    :compare(Comparison { left: :field(left), right: :field(right), .. }) => {
      fields.add(left)
      fields.add(right)
    }
    :negated(inner) => add_tied(edit fields, inner)
    :all_of(parts) | :any_of(parts) => for part in parts { add_tied(edit fields, part) }
    :constant(_) | :compare(_) => {}
  }
}

// Those of the limits that a record has to meet if it meets both conditions, but that an index
// wouldn't see in the tightened one. Each that's written on every way is found, and the others as
// far as a search can afford.
pub fn lost(
  limits: Set<Condition>,
  tightened: Condition,
  written: Condition,
  effort: Size,
) -> List<Condition> {
  claim every record: Facts {
    if tightened.is_true(record) and written.is_true(record) { group_is_true(true, result, record) }
  }

  claim every field: Text {
    if any_mentions(result, field) { tightened.mentions(field) }
  }

  claim every limit in result { limits.has(limit) and limit.is_normal() }

  (present, needed, fields) = (common_to(tightened), common_to(written), tightened.fields())
  var tied = Set<Text>(), found = List<Condition>()
  add_tied(edit tied, tightened)

  // A field that's tied to no other seldom loses a limit, so it gets far less of a search.
  ample = effort_to_copy(written).saturating_add(effort).saturating_mul(10)
  for (is_tied, allowed) in [(true, ample), (false, effort / 20)] {
    var total = Effort(allowed)
    for limit in limits {
      field = limited_by(limit) else continue
      if tied.has(field) != is_tied or not fields.has(field) or present.has(limit) { continue }
      is_needed = needed.has(limit)
      if total.is_spent() and not is_needed { continue }

      var beyond = Premises()
      beyond.add(fold.opposite(limit))

      // An index already sees a limit that follows from its own field's comparisons.
      if beyond.plainly_rules_out(tightened, edit total) { continue }
      if is_needed
          or beyond.plainly_rules_out(written, edit total)
          or beyond.rule_out_by_cases(tightened, effort, edit total) {
        found.push(limit)
      }
    }
  }

  found
}

// Joins limits by "and", without what each field's other limits say, here or in the condition that
// they're to go beside. `contains` always stays, since it has a kind of index to itself.
pub fn beside(condition: Condition, limits: [Condition]) -> Condition {
  claim every record: Facts {
    if condition.is_true(record) {
      result.is_true(record) == group_is_true(true, limits, record)
    }
  }

  claim every field: Text {
    if result.mentions(field) { any_mentions(limits, field) }
  }

  claim if are_normal(limits) { result.is_normal() }

  var known = Knowledge()
  known.learn(:all_of(fold.parts_of(true, condition).filter(is_limit)), true)
  others = fold.all_of(limits.filter(limit => not is_contains(limit)))
  fold.all_of([simplify(others, known), fold.all_of(limits.filter(is_contains))])
}

fn is_contains(limit: Condition) -> Bool {
  limit is :compare(Comparison { operator: :contains, .. })
}
