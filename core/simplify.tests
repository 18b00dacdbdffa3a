import ./syntax { parse }

fn simplified(text: Str) -> Text {
  "{simplify(fold.fill_in(parse(text), Facts()), Knowledge())}"
}

test "only the tightest bounds are kept, in the order that they were written" {
  expect simplified("x > 3 and y == 1 and x > 5 and x < 9 and x <= 20")
    == "y == 1 and x > 5 and x < 9"
  expect simplified("x > 3 or x > 5") == "x > 3"
  expect simplified(`x >= "m" and x > "c"`) == `x >= "m"`
}

test "a range with one value becomes that value, and one with none becomes false" {
  expect simplified("x >= 5 and x <= 5") == "x == 5"
  expect simplified("x > 4 and x < 7 and x != 5") == "x == 6"
  expect simplified("x > 4 and x < 5") == "false"
  expect simplified("x == 1 and x == 2") == "false"
}

test "a list loses the items that are ruled out" {
  expect simplified("x in [1, 2, 3, 4] and x > 1 and x != 3") == "x in [2, 4]"
  expect simplified("x in [1, 2, 3] and x in [2, 3, 4]") == "x in [2, 3]"
  expect simplified("x > 2 and x not in [1, 2, 7]") == "x > 2 and x != 7"
}

test "a list of one becomes its item" {
  expect simplified("x in [4]") == "x == 4"
  expect simplified("x not in [4]") == "x != 4"
  expect simplified("x not in y and y == [4]") == "x != 4 and y == [4]"
}

test "a nested part is simplified by what surrounds it" {
  expect simplified("x > 3 and (x < 2 or y == 1)") == "x > 3 and y == 1"
  expect simplified("(x < 2 or x > 7) and x > 3") == "x > 7"
  expect simplified("x == 1 or (x == 1 and y == 2)") == "x == 1"
  expect simplified("x != 1 or x > 0") == "true"
}

test "a field isn't assumed to be a number, since it could be null" {
  expect simplified("x < 5 or x >= 5") == "x < 5 or x >= 5"
  expect simplified("not x < 5") == "not (x < 5)"
  expect simplified("x < 9 and not x < 5") == "x < 9 and x >= 5"
  expect simplified("x < 9 and (x < 5 or x >= 5)") == "x < 9"
}

test "a repeated comparison is noticed, even where there's no range" {
  expect simplified("a < b and a < b") == "a < b"
  expect simplified("tags contains 1 and not tags contains 1") == "false"
  expect simplified("tags contains 1 and tags contains 2") == "tags contains 1 and tags contains 2"
  expect simplified("tags == [1, 2] and tags contains 2") == "tags == [1, 2]"
}

test "comparisons of the same two fields are weighed against each other" {
  expect simplified("a < b and b < a") == "false"
  expect simplified("a <= b and b > a and a != b") == "b > a"
  expect simplified("a == b or b != a") == "true"
  expect simplified("a < b or a >= b") == "a < b or a >= b"      // Either could be null.
  expect simplified("a == b and a <= b") == "a == b and a <= b"  // So could both.
}

test "two fields' ranges can settle a comparison of them" {
  expect simplified("a <= 3 and b >= 5 and a < b") == "a <= 3 and b >= 5"
  expect simplified("a > 10 and a < b and b <= 5") == "false"
  expect simplified(`a > 1 and b > "x" and a == b`) == "false"
}

test "a field with one value is replaced by it" {
  expect simplified("a == 5 and a < b") == "a == 5 and b > 5"
  expect simplified("a in b and a == 5") == "b contains 5 and a == 5"
}

fn long_list() -> Text { "{Value.list(List.filled_by(1_000, n => :number(2 * n)))}" }

fn simplified_within(text: Str, budget: Int) -> Text {
  condition = fold.fill_in(parse(text.replace("LIST", long_list())), Facts())
  "{simplify(condition, Knowledge(), ItemBudget(budget))}".replace(long_list(), "LIST")
}

test "looking values up in a long list takes only the budget for one copy of it" {
  expect simplified_within("x in LIST and (x == 1 or x == 2 or x == 5 or x in [3, 4, 6])", 1_000)
    == "x in LIST and (x == 2 or x in [4, 6])"
}

test "what a long list would settle is kept once the budget is spent" {
  text = "x in LIST and (x < 0 or y == 1)"
  expect simplified_within(text, 10_000) == "x in LIST and y == 1"
  expect simplified_within(text, 0) == text
}
