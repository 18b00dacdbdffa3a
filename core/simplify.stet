// Tightens a condition, by simplifying each part in the light of its neighbors.
import ./condition { Condition, Facts }
import ./fold { any_mentions, are_normal, group_is_true }
import ./knowledge { Knowledge }

// A round can leave something for the next to tidy, but seldom for a third. Stopping early only
// leaves the condition a little longer.
const max_rounds = 4

// The condition should be in normal form, or less of it is simplified.
pub fn simplify(condition: Condition, knowledge: Knowledge) -> Condition {
  claim every record: Facts {
    if knowledge.fits(record) { result.is_true(record) == condition.is_true(record) }
  }

  claim every field: Text {
    if result.mentions(field) { condition.mentions(field) }
  }

  claim if condition.is_normal() { result.is_normal() }

  var current = copy condition
  for _ in 0..max_rounds {
    // A sweep reverses each group. So after two, every part has been seen from both sides, and is
    // back in its place.
    next = sweep(sweep(current, knowledge), knowledge)
    if next == current { break }
    current = next
  }

  current
}

fn sweep(condition: Condition, knowledge: Knowledge) -> Condition {
  claim every record: Facts {
    if knowledge.fits(record) { result.is_true(record) == condition.is_true(record) }
  }

  claim every field: Text {
    if result.mentions(field) { condition.mentions(field) }
  }

  claim if condition.is_normal() { result.is_normal() }

  match condition {
    :compare(comparison) => knowledge.tighten(comparison, true)
    :negated(:compare(comparison)) => knowledge.tighten(comparison, false)
    :all_of(parts) => sweep_group(true, parts, knowledge)
    :any_of(parts) => sweep_group(false, parts, knowledge)
    :constant(_) | :negated(_) => condition
  }
}

// A part of an "and" only matters where the others are true, and a part of an "or" where they're
// false. So each is simplified on that assumption about the ones that were swept before it.
fn sweep_group(needs_all: Bool, parts: [Condition], knowledge: Knowledge) -> Condition {
  claim every record: Facts {
    if knowledge.fits(record) {
      result.is_true(record) == group_is_true(needs_all, parts, record)
    }
  }

  claim every field: Text {
    if result.mentions(field) { any_mentions(parts, field) }
  }

  claim if are_normal(parts) { result.is_normal() }

  var assumed = knowledge.about(parts), kept = List<Condition>()
  for at, part in reverse parts {
    invariant every record: Facts {
      if knowledge.fits(record) {
        group_is_true(needs_all, kept, record) == group_is_true(needs_all, parts[at..], record)
          and if group_is_true(needs_all, kept, record) == needs_all { assumed.fits(record) }
      }
    }

    simpler = sweep(part, assumed)
    if simpler == :constant(not needs_all) { return simpler }
    assumed.learn(simpler, needs_all)
    kept.push(simpler)
  }

  fold.group(needs_all, kept)
}
