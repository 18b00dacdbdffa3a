import ./syntax { parse }

test "a value counts as it's printed, with more for each item, quote and backslash" {
  expect Bulk.of(parse(`a < b and (a != 100 or b in [null, "\u0001", [true]])`))
    == Bulk { comparisons: 3, bytes: 3 + 4 + 11 + 4 + 6 * 16, longest_list: 3 }
}

test levels_for {
  2     => 1
  3     => 2
  4     => 2
  5     => 3
  1_024 => 10
  1_025 => 11
}

test "values may come to just the limit" {
  var bulk = Bulk { bytes: 250_000_000 - 17 }
  expect bulk.add(parse("a == 10"), 0) fails :bytes
  expect bulk.add(parse("a == 1"), 0) succeeds
}

test "the error says which limit was passed" {
  expect "{TooLarge.comparisons}"
    == "the condition is too large for PostgreSQL: it has more than 65,000 comparisons"
  expect "{TooLarge.levels}".ends_with("PostgreSQL: it's nested more than 2,000 levels deep")
  expect "{TooLarge.bytes}".ends_with("PostgreSQL: its values take up more than 250 MB")
}
