import ./helpers { facts, rule_set }

fn remaining(rules: Str, known: Str = "") -> Text {
  "{rule_set(rules).specialize(facts(known))}".replace("\n", "; ")
}

const access = "banned == true => deny; admin == true => edit; owner == user => edit; else => deny"

test "the first rule that matches decides" {
  rules = rule_set("age < 13 => child; age < 20 => teen; else => adult")
  expect rules.decide(facts("age == 5")) == "child"
  expect rules.decide(facts("age == 13")) == "teen"
  expect rules.decide(facts("age == 20")) == "adult"
}

test "a forgotten fact is an error, and not a rule that's skipped" {
  expect rule_set(access)
    .decide(facts("admin == true and owner == 1 and user == 1")) fails MissingFact {
      field: "banned",
    }
}

test "rules that the facts make false are removed" {
  expect remaining(access, "banned == false and admin == false and user == 7")
    == "owner == 7 => edit; else => deny"
}

test "a rule that the facts make true ends the list" {
  expect remaining(access, "admin == true") == "banned == true => deny; else => edit"
  expect remaining(access, "banned == true") == "else => deny"
}

test "an empty rule set stays empty" {
  expect remaining("else => deny", "user == 7") == "else => deny"
}

test "a rule is tightened by the ones before it" {
  expect remaining(
    "age < 18 => minor; age >= 18 and age < 65 => adult; age < 10 => child; else => other"
  ) == "age < 18 => minor; age < 65 => adult; else => other"
  expect remaining("tier == 1 => gold; tier in tiers => paid; else => free", "tiers == [1, 2]")
    == "tier == 1 => gold; tier == 2 => paid; else => free"
}

test "a rule that an earlier one covers is removed" {
  expect remaining("a == 1 and b > 2 => x; a == 1 and b > 5 and c == 3 => y; else => z")
    == "a == 1 and b > 2 => x; else => z"
}

test "a rule that repeats the one before it is removed, however long its list is" {
  ids: Facts = Map.of_pairs([("ids", :list(List.filled_by(100_000, n => :number(n))))])
  rules = rule_set("id in ids and a == 1 => x; id in ids and a == 1 and b == 1 => y; else => z")
  expect rules.specialize(ids).rules.size == 1
}

test "a rule that earlier ones only cover together is removed" {
  covering = "a == 1 and b == 1 => w; a != 1 and c == 1 => x"
  expect remaining("{covering}; b == 1 and c == 1 => y; else => z") == "{covering}; else => z"
  expect remaining("{covering}; b == 1 and c == 2 => y; else => z")
    == "{covering}; b == 1 and c == 2 => y; else => z"
}

test "a rule that contradicts itself is removed" {
  clash = "(a == 1 or b == 1) and (a == 2 or b == 2) and (a == 3 or b == 3)"
  expect remaining("{clash} => x; else => z") == "else => z"
}

test "if the rules cover every record, the last becomes the default" {
  expect remaining("a == 1 and b == 1 => x; a != 1 or b != 1 => y; else => z")
    == "a == 1 and b == 1 => x; else => y"
}

test "rules at the end that give the default are removed, and earlier ones aren't" {
  expect remaining("a == 1 => no; b == 1 => yes; c == 1 => no; d == 1 => no; else => no")
    == "a == 1 => no; b == 1 => yes; else => no"
}

test "with no effort, facts are still filled in, and only the search is skipped" {
  rules = rule_set(
    "k == 1 => v; a == 1 and b == 1 => w; a == 1 and b == 1 => x; k == 0 => y; c == 1 => x; else => z"
  )

  expect rules.specialize(facts("k == 0"), effort: 0)
    == rule_set("a == 1 and b == 1 => w; a == 1 and b == 1 => x; else => y")
}

// Each pigeon needs a hole of its own, and there's one too few. No search by cases is quick at
// this.
fn pigeonhole(holes: Int) -> Text {
  var parts = List<Text>()
  for pigeon in 0..=holes {
    parts.push("(" + List.filled_by(holes, hole => "p{pigeon} == {hole}").join(" or ") + ")")
    for other in 0..pigeon {
      for hole in 0..holes { parts.push("(p{pigeon} != {hole} or p{other} != {hole})") }
    }
  }

  parts.join(" and ") + " => fits; else => no"
}

test "a search that's too hard gives up and keeps the rule, unless it's given more effort" {
  expect rule_set(pigeonhole(12)).specialize(Facts()).rules.size == 1
  expect rule_set(pigeonhole(5)).specialize(Facts(), effort: 1_000).rules.size == 1
  expect rule_set(pigeonhole(5)).specialize(Facts(), effort: 1_000_000).rules.size == 0
}

fn condition_for(wanted: Text, rules: Str, known: Str = "") -> Text {
  "{rule_set(rules).condition_for(wanted, facts(known))}"
}

test "the condition for an outcome takes in the rules before it" {
  rules = "a == 1 => no; b == 1 => yes; c == 1 => no; d == 1 => yes; else => no"
  expect condition_for("yes", rules) == "a != 1 and (b == 1 or (c != 1 and d == 1))"
  expect condition_for("no", rules) == "a == 1 or (b != 1 and (c == 1 or d != 1))"
  expect condition_for("yes", rules, "b == 1") == "a != 1"
}

test "the condition is a constant when the open fields don't matter" {
  expect condition_for("edit", access, "banned == true") == "false"
  expect condition_for("edit", access, "banned == false and admin == true") == "true"
  expect condition_for("no such outcome", access) == "false"
}

test "a band between rules becomes a range" {
  bands = "age < 13 => child; age < 20 => teen; else => adult"
  expect condition_for("teen", bands) == "age >= 13 and age < 20"
  expect condition_for("adult", bands) == "not (age < 20)"  // A null age is an adult's too.
}

fn depth(condition: Condition) -> Int {
  match condition {
    :all_of(parts) | :any_of(parts) => 1 + (parts.map(depth).max() else 0)
    :constant(_) | :compare(_) | :negated(_) => 0
  }
}

test "a long list of rules that alternate gives a shallow condition" {
  lines = List.filled_by(200, n => "f{n} == 1 => {if n % 2 == 0 { "yes" } else { "no" }}; ")
  rules = rule_set(lines.join("") + "else => yes")
  condition = rules.condition_for("yes", Facts())
  expect depth(condition) <= 40
  for first in 0..=200 {
    record: Facts = Map.of(List.filled_by(200, n => n), n => ("f{n}", :number(Int(n >= first))))
    expect condition.holds(record) == (first % 2 == 0)
  }
}

test "a rule can be dead by a chain of comparisons between fields" {
  expect remaining(
    "c < d and b < c and a < b and d < high and a > low => x; else => z",
    "low == 0 and high == 4",
  ) == "else => z"
  expect remaining("a < b and b < c and c < 4 and a > 0 => x; else => z") != "else => z"
  expect remaining("used < quota => x; used <= 3 and quota >= 5 => y; else => z")
    == "used < quota => x; else => z"
}

test "the fields that are still needed can be listed" {
  rules = rule_set(access)
  expect rules.fields().keys() == ["banned", "admin", "owner", "user"]
  expect rules.specialize(facts("admin == true")).fields().keys() == ["banned"]
  expect rules.condition_for("edit", facts("user == 7")).fields().keys()
    == ["banned", "admin", "owner"]
}

test "a field's name is only a name" {
  rules = rule_set("doc.owner == 7 => yes; else => no")
  expect rules.specialize(facts("doc == [7] and owner == 7 and Doc.owner == 7")) == rules
  expect rules.decide(facts("doc == [7]")) fails MissingFact { field: "doc.owner" }
}

test "a NaN or a negative zero can be an outcome" {
  nan = 0.0 / 0.0
  rule = Rule { when: rule_set("a == 1 => x; else => y").rules[0].when, outcome: nan }
  rules = RuleSet<F64> { rules: [rule], otherwise: 0.0 }
  expect rules.specialize(Facts()).decide(facts("a == 1")).is_nan()

  // Outcomes are chosen, and found needless, by `==`.
  expect rules.condition_for(nan, Facts()) == :constant(false)
  zeros = RuleSet<F64> { rules: [Rule { ..rule, outcome: -0.0 }], otherwise: 0.0 }
  expect zeros.specialize(Facts()).rules.is_empty()
}

fn in_store(when: Str, known: Str) -> Text {
  rules = rule_set("{when} => allow; else => deny")
  "{rules.filter_for("allow", facts(known), Store { fields: ["owner"] }).in_store}"
}

test "a user whose id is null owns the records with no owner, unless the rule excludes those" {
  expect in_store("owner == user.id", "user.id == null") == "owner == null"
  expect in_store("owner == user.id and owner != null", "user.id == null") == "false"
  expect in_store("owner == user.id and owner != null", "user.id == 7") == "owner == 7"
}
