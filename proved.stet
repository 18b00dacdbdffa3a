// The package's promises, stated of the calls that a user makes. This file is only here for its
// proofs, and can't be imported.
part proofs/comparing, proofs/outcomes

import ./core/condition { Condition, Facts, value_of }
import ./core/fold { agrees }
import ./core/rules { RuleSet, is_same_outcome }
import ./core/store { Store }
import ./core/value { Operator, Value }
import ./postgres { Table }

// `whole` has the known facts, and takes every other field from `rest`. So `rest` needn't have the
// known fields, and is ignored where it does.
pub spec fn is_completed(whole: Facts, known: Facts, rest: Facts) -> Bool {
  every field: Text {
    whole.get(field) == if known.has(field) { known.get(field) } else { rest.get(field) }
  }
}

// Given only the rest of a record, the remaining rules decide it as the originals decide the whole.
pub fn decide_in_two_steps<Outcome: Owned + Copy + Equal>(
  rules: RuleSet<Outcome>,
  known: Facts,
  rest: Facts,
  effort: Size,
) -> Outcome? {
  claim every whole: Facts {
    if is_completed(whole, known, rest) and is_decidable(rules, whole) {
      result is some(outcome) and is_same_outcome(outcome, rules.outcome_for(whole))
    }
  }

  remaining = rules.specialize(known, effort)
  prove every whole: Facts {
    if is_completed(whole, known, rest) {
      identical(remaining.outcome_for(rest), remaining.outcome_for(whole))
    }
  } by {
    prove every rule in remaining.rules { rule.when.is_true(rest) == rule.when.is_true(whole) } by {
      reads_only_what_it_mentions(rule.when, rest, whole)
    }
  }

  remaining.decide(rest) catch _ { return none }
}

// The store never excludes a record that should qualify, and needs only its own fields to tell.
pub fn store_keeps<Outcome: Owned + Copy + Equal>(
  rules: RuleSet<Outcome>,
  wanted: Outcome,
  known: Facts,
  store: Store,
  stored: Facts,
  effort: Size,
) -> Bool? {
  claim every whole: Facts {
    if agrees(whole, known)
        and is_stored(stored, store, whole)
        and rules.outcome_for(whole) == wanted {
      result == true
    }
  }

  filter = rules.filter_for(wanted, known, store, effort)
  proof mentions_only_stored_fields(store, filter.in_store)
  prove every whole: Facts {
    if is_stored(stored, store, whole) {
      filter.in_store.is_true(stored) == filter.in_store.is_true(whole)
    }
  } by {
    reads_only_what_it_mentions(filter.in_store, stored, whole)
  }

  filter.in_store.holds(stored) catch _ { return none }
}

// Given only the rest of a record, the two parts let it through just if it has the wanted outcome.
pub fn passes_filter<Outcome: Owned + Copy + Equal>(
  rules: RuleSet<Outcome>,
  wanted: Outcome,
  known: Facts,
  store: Store,
  rest: Facts,
  effort: Size,
) -> Bool? {
  claim every whole: Facts {
    if is_completed(whole, known, rest) and is_decidable(rules, whole) {
      result == (rules.outcome_for(whole) == wanted)
    }
  }

  filter = rules.filter_for(wanted, known, store, effort)
  prove every whole: Facts {
    if is_completed(whole, known, rest) {
      filter.in_store.is_true(rest) == filter.in_store.is_true(whole)
        and filter.afterward.is_true(rest) == filter.afterward.is_true(whole)
    }
  } by {
    // Neither part mentions a known field, and the two records differ in no other.
    reads_only_what_it_mentions(filter.in_store, rest, whole)

    // The same goes for this part.
    reads_only_what_it_mentions(filter.afterward, rest, whole)
  }

  (filter.in_store.holds(rest) and filter.afterward.holds(rest)) catch _ { return none }
}

// The record has every field that the rules mention.
pub spec fn is_decidable<Outcome: Owned + Copy + Equal>(
  rules: RuleSet<Outcome>,
  record: Facts,
) -> Bool {
  every field: Text {
    if rules.mentions(field) { record.has(field) }
  }
}

// `stored` has the whole record's value for each of the store's fields.
pub spec fn is_stored(stored: Facts, store: Store, whole: Facts) -> Bool {
  every field in store.fields { stored.get(field) == value_of(whole, field) }
}

proof fn reads_only_what_it_mentions(condition: Condition, a: Facts, b: Facts) {
  require every field: Text {
    if condition.mentions(field) { value_of(a, field) == value_of(b, field) }
  }

  claim condition.is_true(a) == condition.is_true(b)

  match condition {
    :constant(_) | :compare(_) => {}
    :negated(inner) => reads_only_what_it_mentions(inner, a, b)
    :all_of(parts) | :any_of(parts) => prove every part in parts {
      part.is_true(a) == part.is_true(b)
    } by {
      reads_only_what_it_mentions(part, a, b)
    }
  }
}

proof fn mentions_only_stored_fields(store: Store, condition: Condition) {
  require store.understands(condition)
  claim every field: Text {
    if condition.mentions(field) { store.fields.has(field) }
  }
}
