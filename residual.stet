// Specializes a rule set to the facts that are already known, and leaves a smaller rule set or a
// filter to run wherever the other facts live.

pub module

must only panic explicitly
must terminate

import scan

import ./core/condition
import ./core/rules
import ./core/store
import ./core/syntax
import ./core/value

pub type Value = value.Value
pub type Operator = value.Operator
pub type Facts = condition.Facts
pub type Operand = condition.Operand
pub type Comparison = condition.Comparison
pub type Condition = condition.Condition
pub type MissingFact = condition.MissingFact
pub type ParseError = scan.ParseError
pub type Rule<Outcome: Owned + Copy + Equal> = rules.Rule<Outcome>
pub type RuleSet<Outcome: Owned + Copy + Equal> = rules.RuleSet<Outcome>
pub type Store = store.Store
pub type Filter = store.Filter

// Reads a condition such as `doc.owner == user.id or doc.level <= 2`. A value that comes from
// outside belongs in the facts, and not in this text.
pub fn parse(text: Str) -> Condition fails ParseError {
  claim terminates
  claim never panics except ["deep recursion"]

  syntax.parse(text)
}

// This file is also proved by itself, which only builds the generic methods that it calls. Without
// these calls, `stet prove` lists their loop invariants as not proved here.
// allow(unread): it's only here for the prover.
fn call_generic_methods(given: RuleSet<Int>, facts: Facts) -> Int? {
  _ = given.fields()
  _ = given.filter_for(0, facts, Store { fields: [] })
  given.specialize(facts).decide(facts) catch _ { return none }
}
