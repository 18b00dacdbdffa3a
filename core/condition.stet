// Nested conditions on named fields, and what they mean.
import json { Json }

import ./syntax
import ./value { Operator, Value }

// The values of some fields, by their names.
pub type Facts = Map<Text, Value>

pub type Operand = field(Text) | value(Value)

pub data Comparison { left: Operand, operator: Operator, right: Operand }

// An empty `all_of` is true, and an empty `any_of` is false.
pub type Condition =
  | constant(Bool)
  | compare(Comparison)
  | negated(Condition)
  | all_of(List<Condition>)
  | any_of(List<Condition>)

Condition is Json

Condition is Shown {
  fn text(self) -> Text { syntax.condition_text(self) }
}

// A condition was asked about a record that lacks one of its fields.
pub data MissingFact { field: Text }

MissingFact is Shown {
  fn text(self) -> Text { "no value was given for the field {@field}" }
}

// Fails if the record lacks a field that the condition mentions, even one that wouldn't have
// changed the answer. That way a forgotten column shows on the first record, and not on a rare one.
pub fn Condition.holds(self, record: Facts) -> Bool fails MissingFact {
  claim succeeds == @is_covered_by(record)
  claim if succeeds { result == @is_true(record) }
  claim terminates
  claim never panics except ["deep recursion", "deep values"]

  match self {
    :constant(answer) => answer
    :compare(Comparison { left, operator, right }) =>
      operator.holds(left.look_up(record), right.look_up(record))
    :negated(inner) => not inner.holds(record)
    :all_of(parts) => count_true(parts, record) == parts.size
    :any_of(parts) => count_true(parts, record) > 0
  }
}

fn count_true(parts: [Condition], record: Facts) -> Int fails MissingFact {
  claim succeeds == every part in parts { part.is_covered_by(record) }
  claim if succeeds { result == parts.count(part => part.is_true(record)) }

  parts.count(part => part.holds(record))
}

fn Operand.look_up(self, record: Facts) -> read Value fails MissingFact {
  match self {
    :field(name) => record.get(name) else fail MissingFact { field: name }
    :value(value) => value
  }
}

// The fields that a record needs for `holds`, such as the columns to fetch.
pub fn Condition.fields(self) -> Set<Text> {
  claim every field: Text { result.has(field) == @mentions(field) }
  claim terminates
  claim never panics except ["deep recursion"]

  var fields = Set<Text>()
  add_fields(edit fields, self)
  fields
}

pub fn add_fields(edit fields: Set<Text>, condition: Condition) {
  claim every field: Text {
    fields.has(field) == ((old fields).has(field) or condition.mentions(field))
  }

  match condition {
    :constant(_) => {}
    :compare(comparison) => {
      if comparison.left is :field(name) { fields.add(name) }
      if comparison.right is :field(name) { fields.add(name) }
    }
    :negated(inner) => add_fields(edit fields, inner)
    :all_of(parts) | :any_of(parts) => for part in parts { add_fields(edit fields, part) }
  }
}

// The package's claims are written in terms of the definitions below, which are never compiled.

// A field that the record lacks reads as null here, only so that every condition has a meaning.
pub spec fn value_of(record: Facts, field: Text) -> Value { record.get(field) else :null }

pub spec fn Operand.value_in(self, record: Facts) -> Value {
  match self {
    :field(name) => value_of(record, name)
    :value(value) => value
  }
}

pub spec fn Comparison.is_true(self, record: Facts) -> Bool {
  @operator.holds(@left.value_in(record), @right.value_in(record))
}

pub spec fn Condition.is_true(self, record: Facts) -> Bool {
  match self {
    :constant(answer) => answer
    :compare(comparison) => comparison.is_true(record)
    :negated(inner) => not inner.is_true(record)
    :all_of(parts) => every part in parts { part.is_true(record) }
    :any_of(parts) => any part in parts { part.is_true(record) }
  }
}

pub spec fn Comparison.mentions(self, field: Text) -> Bool {
  (@left is :field(left) and left == field) or (@right is :field(right) and right == field)
}

pub spec fn Condition.mentions(self, field: Text) -> Bool {
  match self {
    :constant(_) => false
    :compare(comparison) => comparison.mentions(field)
    :negated(inner) => inner.mentions(field)
    :all_of(parts) | :any_of(parts) => any part in parts { part.mentions(field) }
  }
}

// The form of every condition that the package returns. Only comparisons are negated, each has a
// field on its left, and a group has at least two parts, none of which is a constant or a group of
// its own kind.
pub spec fn Condition.is_normal(self) -> Bool {
  match self {
    :constant(_) => true
    :compare(comparison) | :negated(:compare(comparison)) => comparison.left is :field(_)
    :negated(_) => false
    :all_of(parts) => parts.size >= 2
      and every part in parts { part.is_normal() and part is not :constant(_) | :all_of(_) }
    :any_of(parts) => parts.size >= 2
      and every part in parts { part.is_normal() and part is not :constant(_) | :any_of(_) }
  }
}

pub spec fn Condition.is_covered_by(self, record: Facts) -> Bool {
  every field: Text {
    if @mentions(field) { record.has(field) }
  }
}
