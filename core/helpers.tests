import ./condition { Facts }
import ./rules { Rule, RuleSet }
import ./syntax

// Reads facts that are written as `age == 30 and name == "Ann"`, or as "" for none.
pub fn facts(text: Str) -> Facts {
  var found = Facts()
  if text.is_empty() { return found }
  :all_of(parts) = syntax.parse("true and {text}") else panic("facts are joined by `and`")
  for part in parts[1..] {
    :compare(fact) = part else panic("a fact is a comparison")
    (:field(name), :value(value)) =
      (fact.left, fact.right) else panic("a fact gives a field a value")
    found[name] = value
  }

  found
}

// Reads rules that are written as they're printed, but with semicolons between them.
pub fn rule_set(text: Str) -> RuleSet<Text> {
  var rules = List<Rule<Text>>()
  for line in text.split(';') {
    (when, some(outcome)) = line.trim().cut_text(" => ") else panic("a rule has an outcome")
    if when == "else" { return RuleSet { rules, otherwise: outcome } }
    rules.push(Rule { when: syntax.parse(when), outcome })
  }

  panic("the last rule is `else`")
}
