// A small world in which every record can be tried, and a plain evaluator that's written from the
// README and calls nothing of the package's.
import residual { Comparison, Condition, Facts, Operand, Operator, Rule, RuleSet, Value }

// With so few fields and constants, generated comparisons often overlap.
pub type Field = a | b | c
pub type Small = Int where 0 <= it <= 3
pub type Verdict = allow | deny | ask

pub type Constant =
  | number(Small)
  | letter(Small)
  | numbers(Small, Small, Small)
  | mixed(Small)
  | null
  | yes

pub type Sketch =
  | with_number(Field, Operator, Small)
  | with_constant(Field, Operator, Constant)
  | constant_first(Constant, Operator, Field)
  | with_field(Field, Operator, Field)
  | negated(Sketch)
  | both(Sketch, Sketch)
  | either(Sketch, Sketch)
  | all_of(List<Sketch>)
  | any_of(List<Sketch>)

pub fn Constant.value(self) -> Value {
  match self {
    :number(n) => :number(n)
    :letter(n) => :text(["", "a", "b", "c"][n])
    :numbers(x, y, z) => :list([:number(x), :number(y), :number(z)])
    :mixed(n) => :list([:number(n), :text("a"), :null])
    :null => :null
    :yes => :flag(true)
  }
}

pub fn compared(left: Operand, operator: Operator, right: Operand) -> Condition {
  :compare(Comparison { left, operator, right })
}

pub fn Sketch.condition(self) -> Condition {
  match self {
    :with_number(field, operator, n) => compared(:field(field.name), operator, :value(:number(n)))
    :with_constant(field, operator, constant) =>
      compared(:field(field.name), operator, :value(constant.value()))
    :constant_first(constant, operator, field) =>
      compared(:value(constant.value()), operator, :field(field.name))
    :with_field(left, operator, right) => compared(:field(left.name), operator, :field(right.name))
    :negated(inner) => :negated(inner.condition())
    :both(left, right) => :all_of([left.condition(), right.condition()])
    :either(left, right) => :any_of([left.condition(), right.condition()])
    :all_of(parts) => :all_of(parts.map(part => part.condition()))
    :any_of(parts) => :any_of(parts.map(part => part.condition()))
  }
}

pub fn rules_of(sketches: [(Sketch, Verdict)], otherwise: Verdict) -> RuleSet<Verdict> {
  rules = sketches.map(((sketch, outcome)) => Rule { when: sketch.condition(), outcome })
  RuleSet { rules, otherwise }
}

pub fn facts_of(known: (Field, Constant)?) -> Facts {
  (field, constant) = known else return Facts()
  Map.of_pairs([(Text(field.name), constant.value())])
}

// These lie on, between and around the constants.
const values: List<Value> = [
  :null,
  :flag(true),
  :number(-1),
  :number(0),
  :number(1),
  :number(2),
  :number(3),
  :number(4),
  :text(""),
  :text("a"),
  :text("ab"),
  :text("b"),
  :text("d"),
  :list([:number(1), :text("a"), :null]),
]

// Every way to fill in the fields that aren't known, without those that are.
pub fn fillings(known: Facts) -> List<Facts> {
  var records: List<Facts> = [Facts()]
  for field in Field.all.filter(field => not known.has(field.name)) {
    records = records.flat_map(record => values.map(value => {
      var longer = copy record
      longer[field.name] = value
      longer
    }))
  }

  records
}

pub fn outcome(rules: RuleSet<Verdict>, known: Facts, rest: Facts) -> Verdict {
  for rule in rules.rules {
    if is_met(rule.when, known, rest) { return rule.outcome }
  }

  rules.otherwise
}

pub fn is_met(condition: Condition, known: Facts, rest: Facts) -> Bool {
  match condition {
    :constant(answer) => answer
    :compare(Comparison { left, operator, right }) =>
      passes(read_from(left, known, rest), operator, read_from(right, known, rest))
    :negated(inner) => not is_met(inner, known, rest)
    :all_of(parts) => parts.all(part => is_met(part, known, rest))
    :any_of(parts) => parts.any(part => is_met(part, known, rest))
  }
}

fn read_from(operand: Operand, known: Facts, rest: Facts) -> read Value {
  match operand {
    :value(value) => value
    :field(name) => known.get(name) else rest[name]
  }
}

pub fn passes(left: Value, operator: Operator, right: Value) -> Bool {
  match (left, operator, right) {
    (_, :equal, _) => left == right
    (item, :is_in, :list(items)) | (:list(items), :contains, item) =>
      items.any(each => each == item)
    (:number(x), _, :number(y)) => is_in_order(x, operator, y)
    (:text(x), _, :text(y)) => is_in_order(x.bytes, operator, y.bytes)
    else => false
  }
}

fn is_in_order<T: Ordered>(x: T, operator: Operator, y: T) -> Bool {
  match operator {
    :less => x < y
    :at_most => x <= y
    :greater => x > y
    :at_least => x >= y
    :equal | :is_in | :contains => false
  }
}
