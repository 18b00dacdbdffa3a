// A fact can be a long list, such as the ids that a user may see. The work for each rule has to
// stay within its effort and a few passes over that list.
import residual { Facts, Rule, RuleSet, parse }

import ./helpers { Mismatch, in_time, nested }

// `later` makes the conditions of the rules that follow the opening one. `cpu` should be about ten
// times what the job takes, to leave room for a slower machine.
fn check(opening: Str, later: fn(Int) -> Text, rule_count: Size, list_size: Size, cpu: Duration) {
  job = "{opening}; {later(1).first_bytes(50)}"
  known: Facts = Map.of_pairs([("ids", :list(List.filled_by(list_size, n => :number(2 * n))))])
  rules = RuleSet {
    rules: List.filled_by(1 + rule_count, n => Rule {
      when: parse(if n == 0 { opening } else { later(n) }),
      outcome: n,
    }),
    otherwise: -1,
  }

  remaining = in_time(job, cpu, () => rules.specialize(known), memory: 600 << 20)
  for value in 0..4 {
    var record = copy known
    for field in rules.fields() { _ = record.get_or_insert(field, :number(value)) }
    if remaining.decide(record) != rules.decide(record) { fail Mismatch { job } }
  }
}

// A list can also be written out, as a comparison for each number. Tightening has to stay quick
// however the id is bounded, and whichever way the numbers run.
fn check_written_lists() {
  for bounds in ["true", "id >= 0", "id >= -1", "id >= 0 and id <= 100000"] {
    for start in [0, 99_999] {
      for (operator, joiner) in [("==", " or "), ("!=", " and ")] {
        list = List.filled_by(100_000, n => "id {operator} {(n - start).abs()}").join(joiner)
        check("banned == 1", _ => "{bounds} and ({list})", 1, 0, 10s)
      }
    }
  }
}

// The ways to bring in a list: as all that's allowed, as what's excluded, inside a choice, and for
// a field that's tied to another.
const openings: List<Text> = [
  "id not in ids",
  "id in ids",
  "id in ids and open == 1",
  "id in ids or low < high",
  "id not in ids or id != owner",
]

// What the rules after it can ask, where N is the rule's number.
const questions: List<Text> = [
  "f == N",
  "id == N",
  "id < 1000N",
  "id in [N, 1N]",
  "id < limitN",
  "owner in ids",
]

fn main() {
  for opening in openings {
    for question in questions {
      check(opening, n => "{question} and gN == 1 and hN == 1".replace("N", "{n}"), 100, 10_000, 5s)
    }
  }

  check("id not in ids or id != owner", n => "f{n} == 1 and g{n} == 1", 100, 100_000, 40s)
  check("banned == 1", n => "id in ids and a == {n} and f{n} == 1", 1_000, 1_000, 22s)
  check("id not in ids", _ => nested("id > 7", 190), 1, 100_000, 5s)
  check_written_lists()
}
