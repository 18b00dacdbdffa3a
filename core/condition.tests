const is_adult = Condition.compare(Comparison {
  left: :field("age"),
  operator: :at_least,
  right: :value(:number(18)),
})

const is_over_limit =
  Condition.compare(Comparison { left: :field("age"), operator: :greater, right: :field("limit") })

test "conditions nest, and can compare two fields" {
  record: Facts = Map.of_pairs([("age", :number(30)), ("limit", :number(65))])
  expect is_adult.holds(record) and not is_over_limit.holds(record)
  expect not Condition.all_of([is_adult, is_over_limit]).holds(record)
  expect Condition.all_of([is_adult, :negated(is_over_limit)]).holds(record)
  expect Condition.any_of([is_over_limit, is_adult]).holds(record)
}

test "an empty all_of is true, and an empty any_of is false" {
  expect Condition.all_of([]).holds(Facts())
  expect not Condition.any_of([]).holds(Facts())
}

test "a null fails a comparison, and so passes its negation" {
  record: Facts = Map.of_pairs([("age", :null)])
  expect not is_adult.holds(record)
  expect Condition.negated(is_adult).holds(record)
}

test "a field that's left out is an error, even if the answer doesn't need it" {
  record: Facts = Map.of_pairs([("age", :number(30))])
  expect Condition.any_of([is_adult, is_over_limit]).holds(record) fails MissingFact {
    field: "limit",
  }
}
