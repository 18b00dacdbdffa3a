import ./syntax { parse }

const table_ab = Store { fields: ["a", "b"] }

fn parts(text: Str, store: Store = table_ab) -> (Text, Text) {
  condition = fold.fill_in(parse(text), Facts())
  filter = split(condition, Written { condition, indexable: Set(), rule_count: 1 }, store, 10_000)
  ("{filter.in_store}", "{filter.afterward}")
}

test "a store that can do it all leaves nothing to check" {
  expect parts("a == 1 or a < b") == ("a == 1 or a < b", "true")
  expect parts("false") == ("false", "true")
}

test "the parts of an and go their separate ways" {
  expect parts("a == 1 and x == 2 and b == 3") == ("a == 1 and b == 3", "x == 2")
  expect parts("a == 1 and b < x") == ("a == 1", "b < x")
}

test "an or is only narrowed if each of its sides is" {
  expect parts("a == 1 or x == 2") == ("true", "a == 1 or x == 2")
  expect parts("a == 1 or (b == 2 and x == 3)")
    == ("a == 1 or b == 2", "a == 1 or (b == 2 and x == 3)")
  expect parts("(a > 3 and x == 1) or (a > 5 and x == 2)").0 == "a > 3"
}

test "a field that the store lacks doesn't exclude records from under a negation" {
  expect parts("not (a == 1 and x == 2)") == ("true", "a != 1 or x != 2")
  expect parts("not (a == 1 or x == 2)") == ("a != 1", "x != 2")
}

test "a store isn't given what it can't do" {
  text = "a < b and a != 1 and (a == 2 or b == 3) and b in [3, 4]"
  expect parts(text, Store { ..table_ab, can_compare_fields: false }).1 == "a < b"
  expect parts(text, Store { ..table_ab, can_negate: false }).1 == "a != 1"
  expect parts(text, Store { ..table_ab, can_or: false }).1 == "a == 2 or b == 3"
  expect parts(text, Store { ..table_ab, operators: [:equal, :less] }).1 == "b in [3, 4]"
  expect parts(text, Store { fields: [] }) == ("true", text)
}

test "a store's part that can't be tightened is still left without constants" {
  store = Store { ..table_ab, operators: [:at_least, :at_most] }
  expect parts("a >= 5 and x == 1 and a <= 5", store) == ("a >= 5 and a <= 5", "x == 1")
}
