// An interval of numbers, or of texts.
import ./value { Operator, Value }

// The values from `start` up to but not including `end`. They're all of the same kind as `start`.
pub data Span { start: Value, end: Value? }

pub const all_numbers = Span { start: :number(Int.min_value()), end: none }
pub const all_texts = Span { start: :text(""), end: none }

pub fn Span.has(self, value: Value) -> Bool {
  Operator.at_least.holds(value, @start)
    and (@end is none or @end is some(end) and value.is_below(end))
}

// Whether it's a span of at least this many numbers.
pub fn Span.has_at_least(self, count: Int) -> Bool {
  require count >= 1

  @start is :number(start) and start.checked_add(count - 1) is some(far) and @has(:number(far))
}

// The values in both spans, or none if there aren't any.
pub fn Span.overlap(self, other: Span) -> Span? {
  claim every value: Value {
    (result is some(span) and span.has(value)) == (@has(value) and other.has(value))
  }

  start = if @start.is_below(other.start) { other.start } else { @start }
  if not (@has(start) and other.has(start)) { return none }

  ends_first = other.end is none or (@end is some(end) and other.has(end))
  Span { start: copy start, end: if ends_first { copy @end } else { other.end } }
}

// The values x of the same kind as `limit` for which `x operator limit` gives this answer.
pub fn side_of(limit: Value, operator: Operator, answer: Bool) -> Span? {
  require limit.is_ordered() and operator.is_ordering()
  claim every value: Value {
    (result is some(span) and span.has(value))
      == (value.is_ordered_with(limit) and operator.holds(value, limit) == answer)
  }

  // The lowest value on the upper side.
  edge: Value? = if operator is :less | :at_least { limit } else { next_after(limit) }
  is_lower_side = (operator is :less | :at_most) == answer
  if not is_lower_side { return Span { start: try edge, end: none } }

  Span { start: if limit is :number(_) { all_numbers.start } else { all_texts.start }, end: edge }
}

// The lowest value above this one. Having it means that no span needs a flag for a strict bound,
// and that nothing is thought to lie between 4 and 5.
pub fn next_after(value: Value) -> Value? {
  claim every other: Value {
    value.is_below(other) == (result is some(next) and Operator.at_least.holds(other, next))
  }

  match value {
    :number(number) => :number(try number.checked_add(1))
    :text(text) => {
      next = text + "\0"
      prove every other: Text { (text < other) == not (other < next) } by {
        nothing_between(text.bytes, other.bytes)
      }

      :text(next)
    }
    :null | :flag(_) | :list(_) => none
  }
}

proof fn nothing_between(a: [u8], b: [u8]) {
  claim a.less(b) == not b.less(a + [0])

  if a.size > 0 and b.size > 0 and a[0] == b[0] { nothing_between(a[1..], b[1..]) }
}
