// The values that a PostgreSQL column can hold, and what a comparison with any value at all comes
// to for such a column.
import ./value { Operator, Value }

// Text and varchar hold the same values.
pub type Scalar = smallint | integer | bigint | boolean | text | uuid

pub type ColumnType = single(Scalar) | array(Scalar)

pub fn ColumnType.can_hold(self, value: Value) -> Bool {
  match (self, value) {
    (:single(scalar), _) => scalar.can_hold(value)
    (:array(scalar), :list(items)) => items.all(item => scalar.can_hold(item))
    (:array(_), _) => value is :null
  }
}

pub fn Scalar.can_hold(self, value: Value) -> Bool {
  match (self, value) {
    (_, :null) | (:boolean, :flag(_)) | (:bigint, :number(_)) => true
    (:smallint, :number(number)) => i16.of(number) is not none
    (:integer, :number(number)) => i32.of(number) is not none
    (:text, :text(text)) => not text.has(0)
    (:uuid, :text(text)) => is_uuid(text)
    else => false
  }
}

// PostgreSQL reads other spellings too, but this is the only one that equals a column's value.
fn is_uuid(text: [u8]) -> Bool {
  if text.size != 36 { return false }
  for at, byte in text {
    is_right = if at is 8 | 13 | 18 | 23 { byte == '-' } else { byte is '0'..='9' | 'a'..='f' }
    if not is_right { return false }
  }

  true
}

// A question about one column, with only such values as the database accepts for it.
pub type Check =
  | fails_always
  | is_null
  | one_of(List<Value>)
  | number_limit(Operator, Int)
  | text_limit(Operator, Text)
  | has_item(Value)
  | or_null(Check)
  | negated(Check)

// What `column operator value`, or its negation, asks of a column of this type.
pub fn ColumnType.check_for(
  self,
  operator: Operator,
  value: Value,
  is_negated: Bool = false,
) -> Check {
  check = @plain_check(operator, value)
  if not is_negated { return check }

  // An index can't answer a negation, but it can find the other numbers and the nulls.
  if check is :number_limit(_, limit) and operator.complement() is some(opposite) {
    return :or_null(:number_limit(opposite, limit))
  }

  :negated(check)
}

fn ColumnType.plain_check(self, operator: Operator, value: Value) -> Check {
  match (self, operator, value) {
    (_, :equal, _) => @one_of([value])
    (_, :is_in, :list(items)) => @one_of(items)
    (:array(scalar), :contains, _) if scalar.can_hold(value) => :has_item(value)
    (_, :is_in | :contains, _) => :fails_always
    (:single(:smallint | :integer | :bigint), _, :number(limit)) => :number_limit(operator, limit)
    (:single(:text | :uuid), _, :text(limit)) => text_limit(operator, limit)
    else => :fails_always
  }
}

fn ColumnType.one_of(self, values: [Value]) -> Check {
  possible = values.filter(value => value is not :null and @can_hold(value))
  match (possible.is_empty(), values.has(:null)) {
    (true, false) => :fails_always
    (true, true) => :is_null
    (false, false) => :one_of(possible)
    (false, true) => :or_null(:one_of(possible))
  }
}

// A limit with a zero character can't be sent. But no column's text has one, so none lies between
// that limit and the part before its zero.
fn text_limit(operator: Operator, limit: Str) -> Check {
  (before, some(_)) = limit.cut(0) else return :text_limit(operator, limit)
  :text_limit(if operator is :less | :at_most { :at_most } else { :greater }, before)
}
