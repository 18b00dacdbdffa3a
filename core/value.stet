// The values that a fact can have, and the ways to compare two of them.
import json { Json }

import ./syntax

pub type Value = null | flag(Bool) | number(Int) | text(Text) | list(List<Value>)

Value is Json

Value is Shown {
  fn text(self) -> Text { syntax.value_text(self) }
}

// `is_in` asks whether the left value is an item of the list on the right, and `contains` is its
// mirror image. There's no "not equal", since that's `equal` in a negated condition.
pub table Operator | symbol: Str {
  equal            | "=="
  less             | "<"
  at_most          | "<="
  greater          | ">"
  at_least         | ">="
  is_in            | "in"
  contains         | "contains"
}

// Only numbers and texts have an order, and each only among their own kind. Texts go by their
// bytes.
internal fn Value.is_below(self, other: Value) -> Bool {
  match (self, other) {
    (:number(a), :number(b)) => a < b
    (:text(a), :text(b)) => a < b
    else => false
  }
}

internal fn Value.is_ordered(self) -> Bool { self is :number(_) | :text(_) }

internal fn Value.is_ordered_with(self, other: Value) -> Bool {
  (self, other) is (:number(_), :number(_)) | (:text(_), :text(_))
}

internal fn Operator.is_ordering(self) -> Bool { self is :less | :at_most | :greater | :at_least }

// Any two values can be compared, and one that makes no sense, such as `null < 5`, is false.
pub fn Operator.holds(self, left: Value, right: Value) -> Bool {
  match self {
    :equal => left == right
    :less => left.is_below(right)
    :at_most => left.is_below(right) or (left == right and left.is_ordered())
    :greater => right.is_below(left)
    :at_least => right.is_below(left) or (left == right and left.is_ordered())
    :is_in => right is :list(items) and items.has(left)
    :contains => left is :list(items) and items.has(right)
  }
}

// The operator that says the same when the two sides change places.
internal fn Operator.mirrored(self) -> Operator {
  claim every left: Value {
    every right: Value { result.holds(right, left) == @holds(left, right) }
  }

  match self {
    :equal => :equal
    :less => :greater
    :at_most => :at_least
    :greater => :less
    :at_least => :at_most
    :is_in => :contains
    :contains => :is_in
  }
}

// The operator that gives the other answer, for two numbers or two texts.
internal fn Operator.complement(self) -> Operator? {
  claim every left: Value {
    every right: Value {
      if result is some(other) and left.is_ordered_with(right) {
        other.holds(left, right) != @holds(left, right)
      }
    }
  }

  match self {
    :less => :at_least
    :at_most => :greater
    :greater => :at_most
    :at_least => :less
    :equal | :is_in | :contains => none
  }
}
