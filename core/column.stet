// The values that a PostgreSQL column can hold, and what a comparison with any value at all comes
// to for such a column.
import ./value { Operator, Value }

// Text and varchar hold the same values, and so do timestamps with and without a time zone.
pub type Scalar = smallint | integer | bigint | boolean | text | uuid | time

// A time's value is its Unix time, rounded down to a second. PostgreSQL's times run from 4714 BC to
// the end of 294276, and it has one more beyond each end.
pub const first_second = -210_866_803_200
const last_second = 9_224_318_015_999
pub const minus_infinity = Int.min_value()
pub const infinity = Int.max_value()

pub type ColumnType = single(Scalar) | array(Scalar)

fn ColumnType.can_hold(self, value: Value) -> Bool {
  claim result == @admits(value)

  match (self, value) {
    (:single(scalar), _) => scalar.can_hold(value)
    (:array(scalar), :list(items)) => items.all(item => scalar.can_hold(item))
    (:array(_), _) => value is :null
  }
}

fn Scalar.can_hold(self, value: Value) -> Bool {
  claim result == @admits(value)

  match (self, value) {
    (_, :null) | (:boolean, :flag(_)) | (:bigint, :number(_)) => true
    (:smallint, :number(number)) => i16.of(number) is not none
    (:integer, :number(number)) => i32.of(number) is not none
    (:time, :number(number)) => next_time_from(number) == number
    (:text, :text(text)) => not text.has(0)
    (:uuid, :text(text)) => is_uuid(text)
    else => false
  }
}

// The least value that a time can have and that isn't below this number.
fn next_time_from(number: Int) -> Int {
  if number == minus_infinity { return number }
  if number > last_second { infinity } else { max(number, first_second) }
}

// PostgreSQL reads other spellings too, but this is the only one that equals a column's value.
fn is_uuid(text: [u8]) -> Bool {
  claim result == is_usual_uuid(text)

  if text.size != 36 { return false }
  for at, byte in text {
    is_right = if at is 8 | 13 | 18 | 23 { byte == '-' } else { byte is '0'..='9' | 'a'..='f' }
    if not is_right { return false }
  }

  true
}

// A question about one column, with only such values as the database accepts for it.
pub type Check =
  | fails_always
  | is_null
  | one_of(List<Value>)
  | number_limit(Operator, Int)
  | text_limit(Operator, Text)
  | has_item(Value)
  | both(Check, Check)
  | or_null(Check)
  | negated(Check)

// What `column operator value`, or its negation, asks of a column of this type.
pub fn ColumnType.check_for(
  self,
  operator: Operator,
  value: Value,
  is_negated: Bool = false,
) -> Check {
  claim every held: Value {
    if @admits(held) {
      result.is_met(held) == (operator.holds(held, value) != is_negated)
    }
  }

  claim @accepts(result)

  check = @plain_check(operator, value)
  if not is_negated { return check }

  // An index can't answer a negation, but it can find the other numbers and the nulls.
  if check is :number_limit(sent, limit) and sent.complement() is some(opposite) {
    return :or_null(:number_limit(opposite, limit))
  }

  :negated(check)
}

fn ColumnType.plain_check(self, operator: Operator, value: Value) -> Check {
  claim every held: Value {
    if @admits(held) { result.is_met(held) == operator.holds(held, value) }
  }

  claim @accepts(result)

  match (self, operator, value) {
    (_, :equal, _) => @one_of([value])
    (_, :is_in, :list(items)) => @one_of(items)
    (:array(scalar), :contains, _) if scalar.can_hold(value) => :has_item(value)
    (_, :is_in | :contains, _) => :fails_always
    (:single(:smallint | :integer | :bigint), _, :number(limit)) => :number_limit(operator, limit)
    (:single(:time), _, :number(limit)) => time_limit(operator, limit)
    (:single(:text | :uuid), _, :text(limit)) => text_limit(operator, limit)
    else => :fails_always
  }
}

fn ColumnType.one_of(self, values: [Value]) -> Check {
  claim every held: Value {
    if @admits(held) { result.is_met(held) == values.has(held) }
  }

  claim @accepts(result)

  possible = values.filter(value => value is not :null and @can_hold(value))
  if possible.is_empty() {
    return if values.has(:null) { :is_null } else { :fails_always }
  }

  check: Check = if self == :single(:time) { one_of_times(possible) } else { :one_of(possible) }
  if values.has(:null) { :or_null(check) } else { check }
}

// An index on a time can't look up its second, but it can find the times between two limits. A list
// needs them too, since it's what remains of `time > 5 and time in [4, 6, 7]`.
fn one_of_times(times: [Value]) -> Check {
  proved require every time in times { time is :number(second) and is_time(second) }
  claim every held: Value {
    if Scalar.time.admits(held) { result.is_met(held) == times.has(held) }
  }

  claim ColumnType.single(:time).accepts(result)

  var earliest = infinity, latest = minus_infinity
  for at, time in times {
    invariant every seen in times[..at] { seen is :number(second) and earliest <= second <= latest }

    if time is :number(second) {
      earliest = min(earliest, second)
      latest = max(latest, second)
    }
  }

  between = Check.both(time_limit(:at_least, earliest), time_limit(:at_most, latest))
  if earliest == latest { between } else { :both(between, :one_of(times)) }
}

// The column is compared as it is, with its fraction of a second, so that an index can be used. So
// "at most this second" has to become "before the next one starts".
fn time_limit(operator: Operator, limit: Int) -> Check {
  require operator.is_ordering()
  claim every held: Value {
    if Scalar.time.admits(held) { result.is_met(held) == operator.holds(held, :number(limit)) }
  }

  claim ColumnType.single(:time).accepts(result)

  if operator is :less | :at_least { return :number_limit(operator, next_time_from(limit)) }
  if limit == infinity { return :number_limit(operator, limit) }
  :number_limit(if operator == :at_most { :less } else { :at_least }, next_time_from(limit + 1))
}

// A limit with a zero character can't be sent. But no column's text has one, so none lies between
// that limit and the part before its zero.
fn text_limit(operator: Operator, limit: Str) -> Check {
  require operator.is_ordering()
  claim result is :text_limit(sent_operator, sent)
    and sent_operator.is_ordering()
    and has_no_zero(sent.bytes)
    and every held: Text {
      if has_no_zero(held.bytes) {
        sent_operator.holds(:text(held), :text(sent)) == operator.holds(:text(held), :text(limit))
      }
    }

  (before, some(_)) = limit.cut(0) else return :text_limit(operator, limit)
  prove every held: Text {
    if has_no_zero(held.bytes) {
      held.bytes != limit.bytes and limit.bytes.less(held.bytes) == before.bytes.less(held.bytes)
    }
  } by {
    nothing_lies_between(held.bytes, limit.bytes, before.size)
  }

  :text_limit(if operator is :less | :at_most { :at_most } else { :greater }, before)
}

proof fn nothing_lies_between(held: [u8], limit: [u8], zero_at: Int) {
  require 0 <= zero_at < limit.size, limit[zero_at] == 0, has_no_zero(held)
  claim limit.less(held) == limit[..zero_at].less(held)

  if not held.is_empty() and zero_at > 0 and held[0] == limit[0] {
    nothing_lies_between(held[1..], limit[1..], zero_at - 1)
  }
}

// The claims above are written in terms of these, which say what PostgreSQL does. Only tests on a
// real database show that they're right.

// Whether a row's column of this type could have the value.
pub spec fn ColumnType.admits(self, value: Value) -> Bool {
  value is :null or match self {
    :single(scalar) => scalar.admits(value)
    :array(scalar) => value is :list(items) and every item in items { scalar.admits(item) }
  }
}

pub spec fn Scalar.admits(self, value: Value) -> Bool {
  match value {
    :null => true
    :flag(_) => self == :boolean
    :number(number) => self == :bigint
      or (self == :integer and -2_147_483_648 <= number <= 2_147_483_647)
      or (self == :smallint and -32_768 <= number <= 32_767)
      or (self == :time and is_time(number))
    :text(text) =>
      (self == :text and has_no_zero(text.bytes)) or (self == :uuid and is_usual_uuid(text.bytes))
    :list(_) => false
  }
}

pub spec fn is_time(number: Int) -> Bool {
  -210_866_803_200 <= number <= 9_224_318_015_999
    or number == Int.min_value()
    or number == Int.max_value()
}

pub spec fn has_no_zero(text: [u8]) -> Bool {
  every byte in text { byte != 0 }
}

pub spec fn is_usual_uuid(text: [u8]) -> Bool {
  text.size == 36 and every at, byte in text {
    if at == 8 or at == 13 or at == 18 or at == 23 {
      byte == '-'
    } else {
      '0' <= byte <= '9' or 'a' <= byte <= 'f'
    }
  }
}

// Whether the check's SQL is true, and neither false nor null, where the column has this value.
pub spec fn Check.is_met(self, held: Value) -> Bool {
  match self {
    :fails_always => false
    :is_null => held is :null
    :one_of(values) => held is not :null and values.has(held)
    :number_limit(operator, limit) => held is :number(_) and operator.holds(held, :number(limit))
    :text_limit(operator, limit) => held is :text(_) and operator.holds(held, :text(limit))
    :has_item(item) => held is :list(items) and items.has(item)
    :both(first, second) => first.is_met(held) and second.is_met(held)
    :or_null(inner) => inner.is_met(held) or held is :null
    :negated(inner) => not inner.is_met(held)
  }
}

// Whether the database accepts the check's SQL and values for a column of this type. A limit on a
// time is sent as the start of its second, so it mustn't split the times within that second.
pub spec fn ColumnType.accepts(self, check: Check) -> Bool {
  match check {
    :fails_always | :is_null => true
    :one_of(values) => every value in values { value is not :null and @admits(value) }
    :number_limit(operator, limit) if self == :single(:time) => is_time(limit)
      and (operator is :less | :at_least or (operator.is_ordering() and limit == Int.max_value()))
    :number_limit(operator, _) =>
      operator.is_ordering() and self is :single(:smallint | :integer | :bigint)
    :text_limit(operator, limit) =>
      operator.is_ordering() and self is :single(:text | :uuid) and has_no_zero(limit.bytes)
    :has_item(item) => self is :array(scalar) and scalar.admits(item)
    :both(first, second) => @accepts(first) and @accepts(second)
    :or_null(inner) | :negated(inner) => @accepts(inner)
  }
}
