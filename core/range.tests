import ./syntax

// The range that's left by comparisons such as `x > 1 and x != 3`.
fn range_of(text: Str) -> Range {
  :all_of(parts) = syntax.parse("true and {text}") else panic("comparisons are joined by `and`")
  var range = everything
  for part in parts[1..] {
    (compared, answer) = if part is :negated(inner) { (inner, false) } else { (part, true) }
    :compare(comparison) = compared else panic("a part is a comparison")
    :value(constant) = comparison.right else panic("its right side is a constant")
    range.narrow(passing(comparison.operator, constant, answer))
  }

  range
}

fn left_by(text: Str) -> Shared { range_of(text).shared_with(everything) }

test "numbers are whole" {
  expect left_by("x > 4 and x < 5") == :nothing
  expect left_by("x > 4 and x < 6") == :only(:number(5))
  expect left_by("x > 4 and x <= 6") == :several
}

test "the ends of the numbers are exact" {
  expect left_by("x > 9223372036854775807") == :nothing
  expect left_by("x >= 9223372036854775807") == :only(:number(Int.max_value()))
  expect left_by("x < -9223372036854775808") == :nothing
  expect left_by("x <= -9223372036854775808") == :only(:number(Int.min_value()))
}

test "texts have others between them" {
  expect left_by(`x > "a" and x < "b"`) == :several
  expect left_by(`x >= "a" and x <= "a"`) == :only(:text("a"))
  expect left_by(`x > "a" and x <= "a"`) == :nothing
  expect left_by(`x < ""`) == :nothing
}

test "a comparison that fails leaves the other kinds of value" {
  expect left_by("not x < 5 and not x >= 5") == :several
  expect left_by("not x < 5 and not x >= 5 and x > 0") == :nothing
  expect left_by(`x > 1 and x > "a"`) == :nothing
  expect left_by("x > 1 and x contains 1") == :nothing
}

test "lists and exclusions narrow a range" {
  expect left_by("x in [1, 2, 3, null] and x > 1 and x != 3") == :only(:number(2))
  expect left_by("x in [1, 2] and x in [3, 4]") == :nothing
  expect left_by("x >= 1 and x <= 4 and x not in [1, 2, 4]") == :only(:number(3))
  expect left_by("x >= 1 and x <= 2 and x not in [1, 2]") == :nothing
}
