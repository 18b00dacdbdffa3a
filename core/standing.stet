// How the values of two fields can stand to each other.
import ./range { Range }
import ./value { Operator, Value }

// `level` is two equal numbers or texts, and `alike` is two equal values that have no order.
pub type Standing = below | level | above | alike | unrelated

pub spec fn standing_of(left: Value, right: Value) -> Standing {
  if left.is_below(right) { return :below }
  if right.is_below(left) { return :above }
  if left != right { :unrelated } else if left.is_ordered() { :level } else { :alike }
}

// Whether two values that stand this way could give this answer.
pub fn Standing.could_give(self, operator: Operator, answer: Bool) -> Bool {
  claim every left: Value {
    every right: Value {
      if standing_of(left, right) == self and operator.holds(left, right) == answer { result }
    }
  }

  match operator {
    :equal => answer == (self is :level | :alike)
    :less => answer == (self is :below)
    :at_most => answer == (self is :below | :level)
    :greater => answer == (self is :above)
    :at_least => answer == (self is :above | :level)
    :is_in | :contains => not answer or self is :alike | :unrelated  // One side is a list.
  }
}

// Whether a value from each of these ranges could stand this way.
pub fn Standing.could_be(self, lefts: Range, rights: Range) -> Bool {
  claim every left: Value {
    every right: Value {
      if lefts.has(left) and rights.has(right) and standing_of(left, right) == self { result }
    }
  }

  match self {
    :below => rights.shared_with(lefts.upward(is_strict: true)) != :nothing
    :above => lefts.shared_with(rights.upward(is_strict: true)) != :nothing
    :level => lefts.shared_with(rights) != :nothing
    :alike => lefts.shared_with(rights) != :nothing and not are_ordered(lefts, rights)
    :unrelated => not are_ordered(lefts, rights)
  }
}

// Whether both ranges have only numbers, or both have only texts.
fn are_ordered(a: Range, b: Range) -> Bool {
  (a.is_ordered_with(:number(0)) and b.is_ordered_with(:number(0)))
    or (a.is_ordered_with(:text("")) and b.is_ordered_with(:text("")))
}

// The values that are left for a field on the right, if the field on its left has this range and
// stands to it in one of these ways. Passing only lower bounds along is enough to find a clash.
pub fn range_on_right(lefts: Range, standings: [Standing]) -> Range? {
  claim every left: Value {
    every right: Value {
      if lefts.has(left) and standings.has(standing_of(left, right)) and result is some(rights) {
        rights.has(right)
      }
    }
  }

  if standings.all(standing => standing is :level | :alike) { return lefts }
  if not standings.all(standing => standing is :below | :level) { return none }
  lefts.upward(is_strict: not standings.has(:level))
}
