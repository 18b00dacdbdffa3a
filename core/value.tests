fn operators_that_hold(left: Value, right: Value) -> List<Operator> {
  Operator.all.filter(operator => operator.holds(left, right))
}

test "numbers are ordered" {
  expect operators_that_hold(:number(-1), :number(2)) == [:less, :at_most]
  expect operators_that_hold(:number(2), :number(2)) == [:equal, :at_most, :at_least]
  expect operators_that_hold(:number(10), :number(2)) == [:greater, :at_least]
}

test "texts are ordered by their bytes" {
  expect operators_that_hold(:text("Z"), :text("a")) == [:less, :at_most]
  expect operators_that_hold(:text("10"), :text("2")) == [:less, :at_most]
  expect operators_that_hold(:text("é"), :text("z")) == [:greater, :at_least]
  expect operators_that_hold(:text(""), :text("")) == [:equal, :at_most, :at_least]
}

test "other values can only be equal" {
  expect operators_that_hold(:null, :null) == [:equal]
  expect operators_that_hold(:flag(true), :flag(true)) == [:equal]
  expect operators_that_hold(:flag(false), :flag(true)) == []
  expect operators_that_hold(:list([:number(1)]), :list([:number(1)])) == [:equal]
  expect operators_that_hold(:list([:number(1)]), :list([:number(2)])) == []
}

test "values of different kinds are unrelated" {
  expect operators_that_hold(:null, :number(0)) == []
  expect operators_that_hold(:number(1), :text("1")) == []
  expect operators_that_hold(:flag(true), :number(1)) == []
}

test "only a list has items" {
  teams = Value.list([:text("red"), :null])
  expect operators_that_hold(:text("red"), teams) == [:is_in]
  expect operators_that_hold(teams, :null) == [:contains]
  expect operators_that_hold(:text("blue"), teams) == []
  expect operators_that_hold(:text("red"), :text("e")) == [:greater, :at_least]
}
