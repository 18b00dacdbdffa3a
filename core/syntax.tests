fn reprinted(text: Str) -> Text { "{parse(text)}" }

test "a comparison is read into its parts" {
  expect parse("user.age>=-18") == :compare(Comparison {
    left: :field("user.age"),
    operator: :at_least,
    right: :value(:number(-18)),
  })

  expect parse("a != b") == :negated(parse("a == b"))
  expect parse("a not in b") == :negated(parse("a in b"))
}

test "not binds tighter than and, which binds tighter than or" {
  expect reprinted("a < 1 or not b < 2 and c < 3") == "a < 1 or (not (b < 2) and c < 3)"
  expect reprinted("((a < 1 or b < 2)) and true") == "(a < 1 or b < 2) and true"
}

test "each form is printed as it's written" {
  text = each(
    "false",
    "true == a",
    "a <= 1 and b > 2 and c != null",
    `a in [1, "two", [false], []]`,
    `tags contains "a \"b\" \\ é\n"`,
    `$"first name" not in $"in"`,
    "notes == order and inside == nullable",
    "a == -9223372036854775808",
  )
  expect reprinted(text) == text
}

test "bad text is refused with its place" {
  expect parse("") fails ParseError { column: 1, .. }
  expect parse("a") fails ParseError { column: 2, .. }
  expect parse("a = 1") fails ParseError { column: 3, .. }
  expect parse("a == 1.5") fails ParseError { column: 6, .. }
  expect parse("a == 9223372036854775808") fails ParseError { column: 6, .. }
  expect parse("a == 1 and\nb == \"x") fails ParseError { line: 2, column: 6, .. }
  expect parse(`a == "\q"`) fails ParseError { column: 6, .. }
  expect parse("a in [b]") fails ParseError { column: 7, .. }
  expect parse("a not == 1") fails ParseError { column: 7, .. }
  expect parse("(a == 1") fails ParseError { column: 8, .. }
  expect parse("a < b < c") fails ParseError { column: 7, .. }
}

test "nesting has a limit" {
  expect reprinted("(".repeat(200) + "true" + ")".repeat(200)) == "true"
  expect parse("(".repeat(201) + "true" + ")".repeat(201)) fails ParseError { .. }
  expect parse("not ".repeat(100_000)) fails ParseError { .. }
  expect parse("a in " + "[".repeat(100_000)) fails ParseError { .. }
}

// Text has no way to write a group of fewer than two parts.
fn without_small_groups(condition: Condition) -> Condition {
  match condition {
    :constant(_) | :compare(_) => condition
    :negated(inner) => :negated(without_small_groups(inner))
    :all_of([]) => :constant(true)
    :any_of([]) => :constant(false)
    :all_of([only]) | :any_of([only]) => without_small_groups(only)
    :all_of(parts) => :all_of(parts.map(without_small_groups))
    :any_of(parts) => :any_of(parts.map(without_small_groups))
  }
}

test "a printed condition reads back" (condition: Condition) {
  expect parse("{condition}") == without_small_groups(condition)
}

test "any text is either read or refused" (text: Text) {
  condition = parse(text) catch _ { return }
  expect parse("{condition}") == condition
}
