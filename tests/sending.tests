import json
import residual { Condition, Facts, Filter, Rule, RuleSet }

test "remaining rules can be sent as JSON" {
  rules = RuleSet<Text> {
    rules: [Rule { when: residual.parse("owner != user"), outcome: "deny" }],
    otherwise: "allow",
  }

  known: Facts = Map.of_pairs([("user", :number(7))])
  comparison = `{"left":{"field":"owner"},"operator":"equal","right":{"value":{"number":7}}}`
  expect json.encode_deep(rules.specialize(known))
    == `{"rules":[{"when":{"negated":{"compare":`
      + comparison
      + `}},"outcome":"deny"}],"otherwise":"allow"}`
}

test "a rule set reads back" (rules: RuleSet<Int>) {
  expect json.decode<RuleSet<Int>>(json.encode_deep(rules)) == rules
}

test "a filter reads back" (filter: Filter) {
  expect json.decode<Filter>(json.encode_deep(filter)) == filter
}

test "a strict reading refuses a rule with a name that it doesn't know" {
  unless = `"unless":{"constant":true},`
  sent = `{"rules":[{"when":{"constant":true},` + unless + `"outcome":"allow"}],"otherwise":"deny"}`
  expect json.decode_strict<RuleSet<Text>>(sent) fails _
  expect json.decode_strict<RuleSet<Text>>(sent.replace(unless, "")) succeeds
}
