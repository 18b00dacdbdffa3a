// An index only sees the comparisons of its own column with values. So where the store's part holds
// a column within a bound that the rules wrote, those comparisons alone have to hold it there.
import random { Rng }
import residual { Comparison, Condition, Facts, Operator, Rule, RuleSet, Store, Value, parse }

import ./helpers { allowing, pick }
import ./model { Verdict, compared }

const fields: List<Text> = ["a", "b", "c"]

// The drawn numbers are 0 to 2, so these leave room for the three fields to stand in any order.
const values: List<Value> =
  List.filled_by(9, n => Value.number(n - 3)) + [:null, :text("p"), :text("q"), :text("r")]

fn bound(field: Text, operator: Operator, number: Int) -> Condition {
  value: Value = if operator == :is_in {
    :list([:number(number), :number(1)])
  } else {
    :number(number)
  }

  compared(:field(field), operator, :value(value))
}

// Bounds two fields alike and ties them together, so that one bound may follow from the other.
fn tied_bounds(edit rng: Rng) -> List<Condition> {
  var pair = copy fields
  rng.shuffle(edit pair)
  operator = pick(edit rng, Operator.all.filter(operator => operator != :contains))
  tie = if operator == :is_in { Operator.equal } else { pick(edit rng, [operator, :equal]) }
  number = rng.below(3)
  [
    bound(pair[0], operator, number),
    compared(:field(pair[0]), tie, :field(pair[1])),
    bound(pair[1], operator, pick(edit rng, [number, rng.below(3)])),
  ]
}

// Each rule draws on the same few comparisons, so that some are needed by all that allow.
fn rule_set(edit rng: Rng) -> RuleSet<Verdict> {
  var pool = tied_bounds(edit rng) + tied_bounds(edit rng)[..rng.below(4)]
  if rng.below(3) == 0 { pool[0] = :negated(pool[0]) }

  var rules = List<Rule<Verdict>>()
  for _ in 0..1 + rng.below(4) {
    rng.shuffle(edit pool)
    rules.push(match rng.below(4) {
      0 => Rule { when: :negated(pool[0]), outcome: :deny }
      1 => Rule { when: :all_of([pool[0], :any_of(pool[1..])]), outcome: :allow }
      else => Rule { when: :all_of(pool[rng.below(2)..]), outcome: :allow }
    })
  }

  RuleSet { rules, otherwise: if rng.below(4) == 0 { :allow } else { :deny } }
}

data Indexable { field: Text, operator: Operator, value: Value, answer: Bool }

fn Indexable.admits(self, value: Value) -> Bool {
  model.passes(value, @operator, @value) == @answer
}

// An index doesn't serve `!=` or `not in`.
fn as_indexable(comparison: Comparison, answer: Bool) -> Indexable? {
  (:field(field), :value(value)) = (comparison.left, comparison.right) else return none
  if not answer and comparison.operator is :equal | :is_in { return none }
  Indexable { field, operator: comparison.operator, value, answer }
}

// The indexable comparisons on a condition's way to having this answer.
fn indexable_in(condition: Condition, answer: Bool) -> List<Indexable> {
  match condition {
    :constant(_) => []
    :compare(comparison) => if as_indexable(comparison, answer) is some(found) {
      [found]
    } else {
      []
    }
    :negated(inner) => indexable_in(inner, not answer)
    :all_of(parts) | :any_of(parts) => parts.flat_map(part => indexable_in(part, answer))
  }
}

// Whether a search by the field's index has to read the rows with this value.
fn index_reads(condition: Condition, field: Text, value: Value) -> Bool {
  match condition {
    :constant(answer) => answer
    :all_of(parts) => parts.all(part => index_reads(part, field, value))
    :any_of(parts) => parts.any(part => index_reads(part, field, value))
    else => indexable_in(condition, true).all(found => found.field != field or found.admits(value))
  }
}

test "an index sees each written comparison that every fetched record meets" {
  var rng = random.new(each(0..10))
  records: List<Facts> = values.flat_map(a => values.flat_map(b => values.map(c => Map.of_pairs([
    ("a", a),
    ("b", b),
    ("c", c),
  ]))))
  for _ in 0..100 {
    rules = rule_set(edit rng)
    store = Store { fields: fields[..pick(edit rng, [2, 3, 3])] }
    in_store = rules.filter_for(:allow, Facts(), store).in_store
    fetched = records.filter(record => in_store.holds(record))
    for written in rules.rules.flat_map(rule => indexable_in(rule.when, rule.outcome == :allow)) {
      if fetched.is_empty() or not fetched.all(record => written.admits(record[written.field])) {
        continue
      }

      beyond = values.filter(
        value => index_reads(in_store, written.field, value) and not written.admits(value)
      )
      expect ("{rules}", written, beyond) == ("{rules}", written, [])
    }
  }
}

fn query(allowed: [Text], known: Facts = Facts(), effort: Size = 10_000) -> Condition {
  rules = allowed.map(when => Rule { when: parse(when), outcome: true })
  RuleSet { rules, otherwise: false }.filter_for(true, known, Store { fields }, effort).in_store
}

test "a comparison that's written in every rule is kept with no effort, however many there are" {
  allowed = List.filled_by(each(1, 1_000), n => "a > 5 and a > b and b > 5 and c == {n}")
  expect not index_reads(query(allowed, effort: 0), "a", :number(5))
}

test "a comparison is kept where one rule writes it and another implies it" {
  expect "{query(["a > 5 and c == 1", "a > b and b > 5"])}"
    == "((a > 5 and c == 1) or (a > b and b > 5)) and a > 5"
}

test "a long list is kept for both of two equal fields" {
  known: Facts = Map.of_pairs([("ids", :list(List.filled_by(100_000, n => :number(n))))])
  in_store = query(["a in ids and a == b and b in ids"], known)
  expect not index_reads(in_store, each("a", "b"), :number(-1))
}

test "`contains` is kept beside a list that settles it, since its index is of another kind" {
  expect "{query(["a contains 2 and a == [1, 2]"])}" == "a == [1, 2] and a contains 2"
}

test "only the tightest comparisons come back, and none that the field's others imply" {
  expect "{query(["a > 1 and a > 5 and a > 3 and a > b and b > 5"])}" == "a > b and b > 5 and a > 5"
  expect "{query(["a > 1 and a > 5 and a in [4, 6, 7]"], effort: each(0, 10_000))}" == "a in [6, 7]"
}

const table_ab = Store { fields: ["a", "b"] }

fn parts(rules: RuleSet<Text>, store: Store = table_ab) -> (Text, Text) {
  filter = rules.filter_for("allow", Facts(), store)
  ("{filter.in_store}", "{filter.afterward}")
}

test "a comparison comes back in the store's part, but not in the single condition" {
  rules = allowing(parse(`a >= "m" and a >= b and b >= "m"`))
  expect "{rules.condition_for("allow", Facts())}" == `a >= b and b >= "m"`
  expect parts(rules) == (`a >= b and b >= "m" and a >= "m"`, "true")
}

test "a denial's comparison comes back negated, if the store can negate" {
  rules = RuleSet<Text> {
    rules: [
      Rule { when: parse("x == true"), outcome: "deny" },
      Rule { when: parse("a <= 5"), outcome: "deny" },
      Rule { when: parse("a > b and b > 5"), outcome: "allow" },
    ],
    otherwise: "deny",
  }

  expect parts(rules) == ("a > b and b > 5 and not (a <= 5)", "x != true")
  expect parts(rules, Store { ..table_ab, can_negate: false }) == ("a > b and b > 5", "x != true")
}

test "a comparison only comes back if the store has its operator" {
  rules = allowing(parse("a >= 5 and a > b and b > 5"))
  operators = Operator.all.filter(operator => operator != :at_least)
  expect parts(rules) == ("a > b and b > 5 and a >= 5", "true")
  expect parts(rules, Store { ..table_ab, operators }) == ("a > b and b > 5", "true")
}

test "`!=` doesn't come back, since no index is promised for it" {
  expect parts(allowing(parse("a != 3 and a > b and b > 5"))) == ("a > b and b > 5", "true")
}
