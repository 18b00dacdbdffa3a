// What one comparison means, in the README's words. Every other claim takes `Operator.holds` as
// given, so nothing here may use the helpers in core/value.stet.
part of proved

pub proof fn comparisons_mean_what_is_documented(left: Value, right: Value) {
  spec is_tie = is_same_value(left, right) and left is :number(_) | :text(_)

  claim Operator.equal.holds(left, right) == is_same_value(left, right)
  claim Operator.less.holds(left, right) == comes_before(left, right)
  claim Operator.greater.holds(left, right) == comes_before(right, left)
  claim Operator.at_most.holds(left, right) == (comes_before(left, right) or is_tie)
  claim Operator.at_least.holds(left, right) == (comes_before(right, left) or is_tie)
  claim Operator.is_in.holds(left, right) == is_item_of(left, right)
  claim Operator.contains.holds(left, right) == is_item_of(right, left)
}

// A null, or a value of the wrong kind, never gets past a limit such as `level <= 2`.
pub proof fn only_its_own_kind_meets_a_limit(value: Value, operator: Operator, limit: Value) {
  require operator is :less | :at_most | :greater | :at_least
  require operator.holds(value, limit)

  claim (value, limit) is (:number(_), :number(_)) | (:text(_), :text(_))
}

spec fn is_same_value(left: Value, right: Value) -> Bool {
  claim result == (left == right)

  match (left, right) {
    (:null, :null) => true
    (:flag(a), :flag(b)) => a == b
    (:number(a), :number(b)) => a == b
    (:text(a), :text(b)) => a.bytes == b.bytes
    (:list(a), :list(b)) => a.size == b.size and every at, item in a { is_same_value(item, b[at]) }
    else => false
  }
}

spec fn comes_before(left: Value, right: Value) -> Bool {
  match (left, right) {
    (:number(a), :number(b)) => a < b
    (:text(a), :text(b)) => has_lower_bytes(a.bytes, b.bytes)
    else => false
  }
}

// The first byte that differs decides, and if there's none, the shorter comes first.
spec fn has_lower_bytes(a: [u8], b: [u8]) -> Bool {
  claim result == a.less(b)

  if a.is_empty() or b.is_empty() { return a.size < b.size }
  if a[0] == b[0] { has_lower_bytes(a[1..], b[1..]) } else { a[0] < b[0] }
}

spec fn is_item_of(value: Value, list: Value) -> Bool {
  list is :list(items) and any item in items { is_same_value(item, value) }
}
