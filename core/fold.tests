import ./helpers { facts }
import ./syntax { parse }

fn filled_in(condition: Str, known: Str = "") -> Text {
  "{fill_in(parse(condition), facts(known))}"
}

test "a known field is replaced, and the other field goes on the left" {
  expect filled_in("user == owner", "user == 7") == "owner == 7"
  expect filled_in("clearance > level", "clearance == 3") == "level < 3"
  expect filled_in("user in readers", "user == 7") == "readers contains 7"
  expect filled_in("teams contains team", "teams == [1, 2]") == "team in [1, 2]"
  expect filled_in("used < quota", "user == 7") == "used < quota"
}

test "constants are folded" {
  expect filled_in("a == 1 and b == 2", "a == 1") == "b == 2"
  expect filled_in("a == 1 and b == 2", "a == 0") == "false"
  expect filled_in("a == 1 or b == 2", "a == 1") == "true"
  expect filled_in("a == 1 or b == 2", "a == 0") == "b == 2"
  expect filled_in("not (1 < 2) or not false") == "true"
}

test "a fact that's null is known, unlike one that's left out" {
  expect filled_in("not (age < 18)", "age == null") == "true"
  expect filled_in("level <= clearance", "clearance == null") == "false"
  expect filled_in("team in teams", "teams == null") == "false"
}

test "an empty list is folded, and any other keeps its operator" {
  expect filled_in("team in teams", "teams == []") == "false"
  expect filled_in("team not in teams", "teams == [4]") == "team not in [4]"
}

test "a field is compared with itself" {
  expect filled_in("a == a") == "true"
  expect filled_in("a < a or a > a") == "false"
  expect filled_in("a <= a") == "a <= a"
}

test "negations go down to the comparisons, and groups are flattened" {
  expect filled_in("not (a < 1 or (b == 2 or not c > 3))") == "not (a < 1) and b != 2 and c > 3"
  expect filled_in("a == 1 and (k == 0 or (b == 2 and c == 3))", "k == 1")
    == "a == 1 and b == 2 and c == 3"
}
