#!/bin/sh
# Adds the package to a new program, and proves its promises there for that program's own type of
# outcome, as the README describes. An importer's proof takes less for granted than this project's,
# so it can fail while `stet prove` passes here.
set -eu

. test/new_app.sh

cat > src/main.stet <<'END'
must terminate

import local/residual { Facts, Filter, Rule, RuleSet, Store, parse }

type Access = allow | deny(Text)

fn remaining_for(rules: RuleSet<Access>, known: Facts) -> RuleSet<Access> {
  claim every record: Facts {
    if every field, value in known { record.get(field) == value } {
      result.outcome_for(record) == rules.outcome_for(record)
    }
  }

  rules.specialize(known)
}

fn filter_of(rules: RuleSet<Access>, known: Facts, store: Store) -> Filter {
  claim every record: Facts {
    if every field, value in known { record.get(field) == value } {
      (result.in_store.is_true(record) and result.afterward.is_true(record))
        == (rules.outcome_for(record) == :allow)
    }
  }

  claim never panics except ["deep recursion", "deep values"]

  rules.filter_for(:allow, known, store)
}

fn main() {
  rule = Rule<Access> { when: parse("owner == user and on_hold == false"), outcome: :allow }
  rules = RuleSet<Access> { rules: [rule], otherwise: :deny("not yours") }
  known: Facts = Map.of_pairs([("user", :number(7))])
  filter = filter_of(remaining_for(rules, known), Facts(), Store { fields: ["owner"] })
  Console.print("{filter.in_store}; {filter.afterward}")
}
END

stet prove --thorough
test "$(stet run src/main.stet)" = "owner == 7; on_hold == false"
