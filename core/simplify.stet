// Tightens a condition, by simplifying each part in the light of its neighbors.
import ./condition { Condition, Facts }
import ./fold { any_mentions, are_normal, group_is_true }
import ./knowledge { Knowledge, budget_for }

// A round can leave something for the next to tidy, but seldom for a third. Stopping early only
// leaves the condition a little longer.
const max_rounds = 4

// The condition should be in normal form, or less of it is simplified. `budget` limits the work on
// long ranges, and once that's spent, what they would have settled is kept.
pub fn simplify(
  condition: Condition,
  take knowledge: Knowledge,
  take budget: Int = budget_for(rule_count: 1, effort: 0),
) -> Condition {
  claim every record: Facts {
    if (old knowledge).fits(record) { result.is_true(record) == condition.is_true(record) }
  }

  claim every field: Text {
    if result.mentions(field) { condition.mentions(field) }
  }

  claim if condition.is_normal() { result.is_normal() }

  var current = copy condition
  for _ in 0..max_rounds {
    // A sweep reverses each group. So after two, every part has been seen from both sides, and is
    // back in its place.
    reversed = sweep(current, edit knowledge, edit budget)
    next = sweep(reversed, edit knowledge, edit budget)
    if next == current { break }
    current = next
  }

  current
}

fn sweep(condition: Condition, edit knowledge: Knowledge, edit budget: Int) -> Condition {
  claim every record: Facts {
    if (old knowledge).fits(record) {
      knowledge.fits(record) and result.is_true(record) == condition.is_true(record)
    }
  }

  claim every field: Text {
    if result.mentions(field) { condition.mentions(field) }
  }

  claim if condition.is_normal() { result.is_normal() }

  match condition {
    :compare(comparison) | :negated(:compare(comparison)) => {
      if not knowledge.is_quick(comparison) { knowledge.pay_or_forget(comparison, edit budget) }
      knowledge.tighten(comparison, condition is :compare(_))
    }
    :all_of(parts) => sweep_group(true, parts, knowledge.about(parts), edit budget)
    :any_of(parts) => sweep_group(false, parts, knowledge.about(parts), edit budget)
    :constant(_) | :negated(_) => condition
  }
}

// A part of an "and" only matters where the others are true, and a part of an "or" where they're
// false. So each is simplified on that assumption about the ones that were swept before it.
fn sweep_group(
  needs_all: Bool,
  parts: [Condition],
  take assumed: Knowledge,
  edit budget: Int,
) -> Condition {
  claim every record: Facts {
    if (old assumed).fits(record) {
      result.is_true(record) == group_is_true(needs_all, parts, record)
    }
  }

  claim every field: Text {
    if result.mentions(field) { any_mentions(parts, field) }
  }

  claim if are_normal(parts) { result.is_normal() }

  var kept = List<Condition>()
  for at, part in reverse parts {
    invariant every record: Facts {
      if (old assumed).fits(record) {
        group_is_true(needs_all, kept, record) == group_is_true(needs_all, parts[at..], record)
          and if group_is_true(needs_all, kept, record) == needs_all { assumed.fits(record) }
      }
    }

    simpler = sweep(part, edit assumed, edit budget)
    if simpler == :constant(not needs_all) { return simpler }
    assumed.learn_within(simpler, needs_all, edit budget)
    kept.push(simpler)
  }

  fold.group(needs_all, kept)
}
