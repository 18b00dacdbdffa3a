// Ordered rules, of which the first that matches gives the outcome.
import json { Json }

import ./condition { Condition, Facts, MissingFact, add_fields }
import ./fold { agrees }
import ./indexing { add_indexable }
import ./knowledge { Knowledge }
import ./search { Premises }
import ./simplify { simplify }
import ./store { Filter, Store, Written, split }
import ./work { ItemBudget }

pub const default_effort = 10_000

pub data Rule<Outcome: Owned + Copy + Equal> { when: Condition, outcome: Outcome }

pub data RuleSet<Outcome: Owned + Copy + Equal> { rules: List<Rule<Outcome>>, otherwise: Outcome }

RuleSet<Outcome: Owned + Copy + Equal + Json> is Json

// What a rule set means. The claims here and in other modules are written in terms of it.
pub spec fn RuleSet.outcome_for(self, record: Facts) -> Outcome {
  first_outcome(@rules, @otherwise, record)
}

pub spec fn first_outcome<Outcome: Owned + Copy + Equal>(
  rules: [Rule<Outcome>],
  otherwise: Outcome,
  record: Facts,
) -> Outcome {
  first = rules.find_where(rule => rule.when.is_true(record)) else return otherwise
  rules[first].outcome
}

// Whether an outcome is the expected one, or one that's equal to it. It takes both tests, because a
// NaN isn't equal to itself, and a type's own `equals` may accept values that differ.
pub spec fn is_same_outcome<Outcome: Owned + Copy + Equal>(
  got: Outcome,
  expected: Outcome,
) -> Bool {
  identical(got, expected) or expected == got
}

pub spec fn RuleSet.mentions(self, field: Text) -> Bool {
  any rule in @rules { rule.when.mentions(field) }
}

// Fails if the record lacks a field that any rule mentions, even one after the first match.
pub fn RuleSet.decide(self, record: Facts) -> Outcome fails MissingFact {
  claim succeeds == every rule in @rules { rule.when.is_covered_by(record) }
  claim if succeeds { identical(result, @outcome_for(record)) }
  claim terminates
  claim never panics except ["deep recursion", "deep values"]

  var first: Int? = none
  for at, rule in @rules {
    invariant first == @rules[..at].find_where(earlier => earlier.when.is_true(record))

    if rule.when.holds(record) and first is none { first = at }
  }

  if first is some(at) { @rules[at].outcome } else { @otherwise }
}

// The fields that a record needs for `decide`.
pub fn RuleSet.fields(self) -> Set<Text> {
  claim every field: Text { result.has(field) == @mentions(field) }
  claim terminates
  claim never panics except ["deep recursion"]

  var fields = Set<Text>()
  for rule in @rules { add_fields(edit fields, rule.when) }

  fields
}

// Returns the rules that remain once the known facts are filled in. A field that isn't in `known`
// is left open, while one that's there as null is known to be null.
//
// `effort` is about how many comparisons may be looked at to show that one rule is dead, where one
// with a long list counts as many. It affects how much remains, and never an outcome.
pub fn RuleSet.specialize(self, known: Facts, effort: Size = default_effort) -> RuleSet<Outcome> {
  claim every record: Facts {
    if agrees(record, known) {
      is_same_outcome(result.outcome_for(record), @outcome_for(record))
    }
  }

  claim every field: Text {
    if result.mentions(field) { @mentions(field) and not known.has(field) }
  }

  claim are_normal(result.rules)
  claim result.rules.size <= @rules.size
  claim if result.rules.last() is some(last) { last.outcome != result.otherwise }
  claim terminates
  claim never panics except ["deep recursion", "deep values"]

  var remaining = RuleSet { rules: [], otherwise: @otherwise }
  var unmatched = Premises()  // What's true of a record that no rule so far has matched.
  for at, rule in @rules {
    invariant every record: Facts {
      if agrees(record, known) {
        any_matches(remaining.rules, record) == any_matches(@rules[..at], record)
          and if any_matches(remaining.rules, record) {
            identical(remaining.outcome_for(record), @outcome_for(record))
          } else {
            unmatched.fit(record)
          }
      }
    }

    if unmatched.knowledge.is_contradictory { break }
    filled = fold.fill_in(rule.when, known)
    when = simplify(filled, unmatched.about(filled), ItemBudget.for_rules(1, effort))
    if unmatched.rule_out(when, effort) { continue }
    unmatched.add(fold.opposite(when))
    remaining.rules.push(Rule { when, outcome: rule.outcome })
  }

  // If every record matches some rule, the last one needs no condition.
  if unmatched.rule_out(:constant(true), effort) and remaining.rules.pop() is some(last) {
    remaining.otherwise = last.outcome
  }

  remaining.drop_needless_ending()
  remaining
}

// Removes the rules at the end that only give what `otherwise` would.
fn RuleSet.drop_needless_ending(edit self) {
  claim every record: Facts {
    is_same_outcome(@outcome_for(record), (old self).outcome_for(record))
  }

  claim every field: Text {
    if @mentions(field) { (old self).mentions(field) }
  }

  claim if are_normal(old @rules) { are_normal(@rules) }

  last_needed = @rules.find_last_where(rule => rule.outcome != @otherwise)
  @rules.truncate(if last_needed is some(at) { at + 1 } else { 0 })
}

spec fn any_matches<Outcome: Owned + Copy + Equal>(rules: [Rule<Outcome>], record: Facts) -> Bool {
  any rule in rules { rule.when.is_true(record) }
}

pub spec fn are_normal<Outcome: Owned + Copy + Equal>(rules: [Rule<Outcome>]) -> Bool {
  every rule in rules { rule.when.is_normal() }
}

// Returns one condition on the open fields, which holds just when the rules give the wanted
// outcome.
pub fn RuleSet.condition_for(
  self,
  wanted: Outcome,
  known: Facts,
  effort: Size = default_effort,
) -> Condition {
  claim every record: Facts {
    if agrees(record, known) { result.is_true(record) == (@outcome_for(record) == wanted) }
  }

  claim every field: Text {
    if result.mentions(field) { @mentions(field) and not known.has(field) }
  }

  claim result.is_normal()
  claim terminates
  claim never panics except ["deep recursion", "deep values"]

  // The other outcomes needn't be told apart, which lets more rules go.
  remaining = @asking_for(wanted).specialize(known, effort)
  simplify(
    as_condition(remaining.rules, remaining.otherwise),
    Knowledge(),
    ItemBudget.for_rules(@rules.size, effort),
  )
}

// Returns that same condition in two parts: one for the store, and one to check on what it finds.
pub fn RuleSet.filter_for(
  self,
  wanted: Outcome,
  known: Facts,
  store: Store,
  effort: Size = default_effort,
) -> Filter {
  claim every record: Facts {
    if agrees(record, known) {
      (result.in_store.is_true(record) and result.afterward.is_true(record))
        == (@outcome_for(record) == wanted)
    }
  }

  claim every field: Text {
    if result.in_store.mentions(field) or result.afterward.mentions(field) {
      @mentions(field) and not known.has(field)
    }
  }

  claim result.in_store.is_normal() and result.afterward.is_normal()
  claim store.understands(result.in_store)
  claim if store.understands(@condition_for(wanted, known, effort)) {
    result.afterward == :constant(true)
  }

  // The store does all that it can, so it fetches no more than it must and nothing is left to the
  // second part that it could have checked.
  claim every record: Facts {
    if agrees(record, known) {
      result.in_store.is_true(record)
        == (store.must_fetch(@condition_for(wanted, known, effort), record)
          and store.must_fetch(@as_written(wanted, known).condition, record))
    }
  }

  claim not store.understands_a_part_of(result.afterward)
  claim terminates
  claim never panics except ["deep recursion", "deep values"]

  split(@condition_for(wanted, known, effort), @as_written(wanted, known), store, effort)
}

// What the rules say of an outcome, with the known facts filled in and nothing tightened.
fn RuleSet.as_written(self, wanted: Outcome, known: Facts) -> Written {
  claim every record: Facts {
    if agrees(record, known) {
      result.condition.is_true(record) == (@outcome_for(record) == wanted)
    }
  }

  claim every field: Text {
    if result.condition.mentions(field) { @mentions(field) and not known.has(field) }
  }

  claim result.condition.is_normal()

  var rules = List<Rule<Bool>>(), indexable = Set<Condition>()
  for at, rule in @rules {
    invariant every record: Facts {
      if agrees(record, known) {
        any_matches(rules, record) == any_matches(@rules[..at], record)
          and if any_matches(rules, record) {
            first_outcome(rules, false, record) == (@outcome_for(record) == wanted)
          }
      }
    }

    invariant every field: Text {
      every kept in rules {
        if kept.when.mentions(field) { @mentions(field) and not known.has(field) }
      }
    }

    when = fold.fill_in(rule.when, known)
    if when == :constant(false) { continue }

    // The way to the outcome is to match a rule that gives it, and to miss one that doesn't.
    is_wanted = rule.outcome == wanted
    add_indexable(edit indexable, if is_wanted { when } else { fold.opposite(when) })
    rules.push(Rule { when, outcome: is_wanted })
  }

  Written {
    condition: as_condition(rules, @otherwise == wanted),
    indexable,
    rule_count: @rules.size,
  }
}

fn RuleSet.asking_for(self, wanted: Outcome) -> RuleSet<Bool> {
  claim every record: Facts {
    result.outcome_for(record) == (@outcome_for(record) == wanted)
  }

  claim every field: Text {
    if result.mentions(field) { @mentions(field) }
  }

  rules = @rules.map(rule => Rule { when: rule.when, outcome: rule.outcome == wanted })
  RuleSet { rules, otherwise: @otherwise == wanted }
}

// Taking rules off one at a time gives the shortest condition, but can nest it as deep as the list
// is long. So a list longer than this is halved.
const max_chain = 32

// The condition under which these rules say yes.
// allow(deep-input): a long list is halved, so this goes under 100 calls deep.
fn as_condition(rules: [Rule<Bool>], otherwise: Bool) -> Condition {
  decreases (rules.size, Int(otherwise))
  claim terminates
  claim every record: Facts {
    result.is_true(record) == first_outcome(rules, otherwise, record)
  }

  claim every field: Text {
    if result.mentions(field) {
      any rule in rules { rule.when.mentions(field) }
    }
  }

  claim if are_normal(rules) { result.is_normal() }

  if rules.is_empty() { return :constant(otherwise) }

  // The refusals at the start stay outside any "or", where a store that has none can run them.
  opening = rules.find_where(rule => rule.outcome) else rules.size
  if opening > 0 {
    return fold.all_of([
      fold.opposite(any_refusal(rules[..opening])),
      as_condition(rules[opening..], otherwise),
    ])
  }

  if rules is [rule] and not otherwise { return rule.when }

  // Either the front says yes, or it doesn't say no and the back says yes.
  middle = if rules.size > max_chain { rules.size / 2 } else { 1 }
  (front, back) = (rules[..middle], rules[middle..])
  fold.any_of([
    as_condition(front, false),
    fold.all_of([fold.opposite(any_refusal(front)), as_condition(back, otherwise)]),
  ])
}

fn any_refusal(rules: [Rule<Bool>]) -> Condition {
  claim every record: Facts {
    result.is_true(record) == any rule in rules { not rule.outcome and rule.when.is_true(record) }
  }

  claim every field: Text {
    if result.mentions(field) {
      any rule in rules { rule.when.mentions(field) }
    }
  }

  claim if are_normal(rules) { result.is_normal() }

  fold.any_of(rules.map(rule => if rule.outcome { :constant(false) } else { rule.when }))
}

RuleSet<Outcome: Owned + Copy + Equal + Shown> is Shown {
  fn text(self) -> Text {
    var text = ""
    for rule in @rules { text.add("{rule.when} => {rule.outcome}\n") }
    text + "else => {@otherwise}"
  }
}
