// The values that one field may still have.
import ./span { Span, all_numbers, all_texts, next_after, side_of }
import ./value { Operator, Value }

pub type Range = listed(Set<Value>) | open(Open)

// Everything in the spans, and perhaps every value that has no order, apart from what's excluded.
pub data Open {
  numbers: Span? = none,
  texts: Span? = none,
  has_unordered: Bool = false,
  excluded: Set<Value> = Set(),
}

const anything = Open { numbers: all_numbers, texts: all_texts, has_unordered: true }

pub const everything = Range.open(anything)

// How many values two ranges share.
pub type Shared = nothing | only(Value) | several

pub fn Range.has(self, value: Value) -> Bool {
  match self {
    :listed(values) => values.has(value)
    :open(open) => open.has(value)
  }
}

fn Open.has(self, value: Value) -> Bool {
  is_spanned = match value {
    :number(_) => @numbers is some(numbers) and numbers.has(value)
    :text(_) => @texts is some(texts) and texts.has(value)
    :null | :flag(_) | :list(_) => @has_unordered
  }

  is_spanned and not @excluded.has(value)
}

// A range that weighs no more than this is quick to go through.
pub const short = 64

// The work of going through the values that it lists, as either allowed or excluded, measured in
// items. That's their number, unless there are few and one of them is a long list.
pub fn Range.weight(self) -> Size {
  match self {
    :listed(values) => weight_of(values)
    :open(open) => weight_of(open.excluded)
  }
}

// A value that's a list is gone through several times for one comparison, as it's hashed, compared
// and copied.
const passes_over_list = 4

// This keeps a weight within a Size. It's beyond the most that one comparison is ever charged for.
const longest_weighed = 1_000_000

fn weight_of(values: Set<Value>) -> Size {
  var weight: Size = values.size
  if weight > short { return weight }  // Looking for lists among so many would itself be slow.
  for value in values {
    if value is :list(items) {
      weight = max(weight, passes_over_list * min(items.size, longest_weighed))
    }
  }

  weight
}

// Whether this many values can be looked up or taken out without going through its items. Where
// the excluded ones may fill a span, it takes that to find out what's left.
pub fn Range.can_look_up(self, count: Size) -> Bool {
  match self {
    :listed(values) => values.size > short
    :open(open) => open.has_unordered
      or open.numbers is none
      or (open.numbers is some(span) and span.has_at_least(open.excluded.size + count + 2))
  }
}

// A wider range, which lists nothing.
pub fn Range.without_items(self) -> Range {
  claim every value: Value {
    if @has(value) { result.has(value) }
  }

  :open(open) = self else return everything
  :open(Open { numbers: open.numbers, texts: open.texts, has_unordered: open.has_unordered })
}

// The values x for which `x operator constant` gives this answer. No range can say what a list
// contains, so for that it has more.
pub fn passing(operator: Operator, constant: Value, answer: Bool) -> Range {
  claim every value: Value {
    if operator.holds(value, constant) == answer { result.has(value) }
  }

  match operator {
    :equal => one_of([constant], answer)
    :is_in => if constant is :list(items) { one_of(items, answer) } else { one_of([], answer) }
    :contains => if answer { :open(Open { has_unordered: true }) } else { everything }
    :less | :at_most | :greater | :at_least => {
      // Values of any other kind fail the comparison.
      var open = if answer { Open {} } else { anything }
      if constant is :number(_) { open.numbers = side_of(constant, operator, answer) }
      if constant is :text(_) { open.texts = side_of(constant, operator, answer) }
      :open(open)
    }
  }
}

fn one_of(values: [Value], answer: Bool) -> Range {
  claim every value: Value { result.has(value) == (values.has(value) == answer) }

  if answer {
    :listed(Set.of(values))
  } else {
    :open(Open { ..anything, excluded: Set.of(values) })
  }
}

// The range of just those of these values that this one has.
pub fn Range.among(self, values: Set<Value>) -> Range {
  claim every value: Value { result.has(value) == (@has(value) and values.has(value)) }

  :listed(values.filter(value => @has(value)))
}

// Keeps only the values that the other range has too.
pub fn Range.narrow(edit self, other: Range) {
  claim every value: Value { @has(value) == ((old self).has(value) and other.has(value)) }

  match other {
    :listed(values) => self = @among(values)
    :open(allowed) => match edit self {
      :listed(values) if other.without_items() == everything => for value in allowed.excluded {
        values.swap_remove(value)
      }
      :listed(values) => values.retain(value => allowed.has(value))
      :open(open) => {
        open.numbers = overlap(open.numbers, allowed.numbers)
        open.texts = overlap(open.texts, allowed.texts)
        open.has_unordered = open.has_unordered and allowed.has_unordered
        open.excluded.add_all(allowed.excluded)
      }
    }
  }
}

fn overlap(a: Span?, b: Span?) -> Span? { (try a).overlap(try b) }

// Whether this value is among those that were counted.
pub spec fn Shared.covers(self, value: Value) -> Bool { self == :several or self == :only(value) }

fn Shared.add(edit self, value: Value) {
  self = if self == :nothing { :only(value) } else { :several }
}

pub fn Range.shared_with(self, other: Range) -> Shared {
  claim every value: Value {
    if @has(value) and other.has(value) { result.covers(value) }
  }

  match (self, other) {
    (:listed(few), :listed(many)) if few.size < many.size => shared_values(few, other)
    (_, :listed(values)) => shared_values(values, self)
    (:listed(values), _) => shared_values(values, other)
    (:open(a), :open(b)) => {
      if a.has_unordered and b.has_unordered { return :several }
      var shared = Shared.nothing
      if overlap(a.numbers, b.numbers) is some(numbers) { add_shared(edit shared, numbers, a, b) }
      if overlap(a.texts, b.texts) is some(texts) { add_shared(edit shared, texts, a, b) }
      shared
    }
  }
}

fn shared_values(values: Set<Value>, range: Range) -> Shared {
  claim every value: Value {
    if values.has(value) and range.has(value) { result.covers(value) }
  }

  var shared = Shared.nothing
  for value in values {
    if range.has(value) { shared.add(value) }
    if shared == :several { break }
  }

  shared
}

// Counts the values of a span that neither range excludes, until there are several.
fn add_shared(edit shared: Shared, span: Span, a: Open, b: Open) {
  claim every value: Value {
    if (old shared).covers(value) or (span.has(value) and a.has(value) and b.has(value)) {
      shared.covers(value)
    }
  }

  // A span this long has several values left, so there's no need to step over the excluded ones.
  enough = a.excluded.size + b.excluded.size + 2
  if span.has_at_least(enough) {
    shared = :several
    return
  }

  var at = copy span.start
  for _ in 0..enough {
    invariant every value: Value {
      if (old shared).covers(value) or (span.has(value) and a.has(value) and b.has(value)) {
        shared.covers(value) or (span.has(value) and Operator.at_least.holds(value, at))
      }
    }

    if shared == :several or not span.has(at) { return }
    if a.has(at) and b.has(at) { shared.add(at) }
    at = next_after(at) else return
  }

  shared = :several
}

// Whether every value is of the same kind as this one, and that kind has an order.
pub fn Range.is_ordered_with(self, sample: Value) -> Bool {
  claim if result {
    every value: Value {
      if @has(value) { value.is_ordered_with(sample) }
    }
  }

  match self {
    :listed(values) => values.all(value => value.is_ordered_with(sample))
    :open(open) => not open.has_unordered
      and (open.numbers is none or sample is :number(_))
      and (open.texts is none or sample is :text(_))
  }
}

// The values that are above some value of this range, or at it too unless `is_strict`.
pub fn Range.upward(self, is_strict: Bool) -> Range {
  claim every low: Value {
    every high: Value {
      if @has(low)
          and (low.is_below(high) or (not is_strict and low == high and low.is_ordered())) {
        result.has(high)
      }
    }
  }

  operator: Operator = if is_strict { :greater } else { :at_least }
  var open = Open {}
  if @floor(all_numbers.start) is some(low) { open.numbers = side_of(low, operator, true) }
  if @floor(all_texts.start) is some(low) { open.texts = side_of(low, operator, true) }
  :open(open)
}

// A value that none of the range's values of this kind is below, or none if it has no such values.
fn Range.floor(self, sample: Value) -> Value? {
  claim if result is some(low) { low.is_ordered_with(sample) }
  claim every value: Value {
    if @has(value) and value.is_ordered_with(sample) {
      result is some(low) and not value.is_below(low)
    }
  }

  match self {
    :open(open) => {
      span = try if sample is :number(_) { open.numbers } else { open.texts }
      if span.start.is_ordered_with(sample) { span.start } else { none }
    }
    :listed(values) => {
      var lowest: Value? = none
      for value in values {
        invariant if lowest is some(low) { low.is_ordered_with(sample) }
        invariant every seen in values {
          if not _rest.has(seen) and seen.is_ordered_with(sample) {
            lowest is some(low) and not seen.is_below(low)
          }
        }

        if value.is_ordered_with(sample) and not (lowest is some(low) and low.is_below(value)) {
          lowest = value
        }
      }

      lowest
    }
  }
}
