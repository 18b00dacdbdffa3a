import ./helpers { facts, rule_set }

fn remaining(rules: Str, known: Str = "") -> Text {
  "{rule_set(rules).specialize(facts(known))}".replace("\n", "; ")
}

const access = "banned == true => deny; admin == true => edit; owner == user => edit; else => deny"

test "the first rule that matches decides" {
  rules = rule_set("age < 13 => child; age < 20 => teen; else => adult")
  expect rules.decide(facts("age == 5")) == "child"
  expect rules.decide(facts("age == 13")) == "teen"
  expect rules.decide(facts("age == 20")) == "adult"
}

test "a forgotten fact is an error, and not a rule that's skipped" {
  expect rule_set(access)
    .decide(facts("admin == true and owner == 1 and user == 1")) fails MissingFact {
      field: "banned",
    }
}

test "rules that the facts make false are removed" {
  expect remaining(access, "banned == false and admin == false and user == 7")
    == "owner == 7 => edit; else => deny"
}

test "a rule that the facts make true ends the list" {
  expect remaining(access, "admin == true") == "banned == true => deny; else => edit"
  expect remaining(access, "banned == true") == "else => deny"
}

test "an empty rule set stays empty" {
  expect remaining("else => deny", "user == 7") == "else => deny"
}

test "a rule is tightened by the ones before it" {
  expect remaining(
    "age < 18 => minor; age >= 18 and age < 65 => adult; age < 10 => child; else => other"
  ) == "age < 18 => minor; age < 65 => adult; else => other"
  expect remaining("tier == 1 => gold; tier in tiers => paid; else => free", "tiers == [1, 2]")
    == "tier == 1 => gold; tier == 2 => paid; else => free"
}
