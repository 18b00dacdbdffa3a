type Field = a | b | c
type Right = field(Field) | value(Value)
data Probe { left: Field, operator: Operator, right: Right, answer: Bool }

fn Probe.comparison(self) -> Comparison {
  right: Operand = match @right {
    :field(field) => :field(field.name)
    :value(value) => :value(value)
  }

  Comparison { left: :field(@left.name), operator: @operator, right }
}

// If one weren't, the search would try it again and again, deeper each time, until its effort or
// the stack ran out.
test "a comparison that's been learned is settled" (probes: [Probe]) {
  var knowledge = Knowledge()
  for at, probe in probes {
    knowledge.learn(:compare(probe.comparison()), probe.answer)
    if knowledge.is_contradictory { return }
    for learned in probes[..at + 1] {
      // Where no record fits what was learned, as in `a > c and c contains 1`, any answer is right.
      expect knowledge.answer_to(learned.comparison()) is not none
    }
  }
}
