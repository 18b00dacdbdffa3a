// What can be taken for granted about a record at some point in a rule set, because of the rules
// that didn't match and the comparisons nearby. It may forget things, but is never wrong.
import ./condition { Comparison, Condition, Facts, Operand, value_of }
import ./range { Range, Shared }
import ./standing { Standing, range_on_right, standing_of }
import ./value { Operator, Value }
import ./work { Effort, ItemBudget, effort_to_compare }

pub type Knowledge {
  ranges: Map<Text, Held> = Map(),
  // The ways that one field may still stand to another. Each pair is here in both orders.
  standings: Map<(Text, Text), List<Standing>> = Map(),
  // The answers to questions about what a field contains, which neither of those can express.
  answers: Map<Comparison, Bool> = Map(),
  // No record fits all that was learned.
  pub readonly is_contradictory: Bool = false,
}

// A range can hold a long list, so the copies that are made for each case share it until they
// narrow it. It can't just stay frozen, since in a server's request each change would then copy it.
type Held = own(Range) | frozen(Frozen<Range>)

fn Held.range(self) -> read Range {
  match self {
    :own(range) => range
    :frozen(range) => range.value
  }
}

fn Held.freeze(edit self) {
  claim @range() == (old self).range()

  if edit self is :own(own) {
    self = :frozen(Frozen.of(replace(edit own, range.everything)))
  }
}

pub spec fn Knowledge.fits(self, record: Facts) -> Bool {
  not @is_contradictory
    and (every field, held in @ranges { held.range().has(value_of(record, field)) })
    and (every pair, ways in @standings {
      ways.has(standing_of(value_of(record, pair.0), value_of(record, pair.1)))
    })
    and every comparison, answer in @answers { comparison.is_true(record) == answer }
}

pub fn Knowledge.new() -> Knowledge {
  claim every record: Facts { result.fits(record) }

  Knowledge {}
}

// A copy of just the part that bears on these conditions, which is often far less than the whole.
// It shares its ranges with this one.
pub fn Knowledge.about(edit self, conditions: [Condition]) -> Knowledge {
  claim every record: Facts {
    if (old self).fits(record) { @fits(record) and result.fits(record) }
  }

  var part = Knowledge()
  part.copy_about(conditions, edit self)
  part
}

fn Knowledge.copy_about(edit self, conditions: [Condition], edit whole: Knowledge) {
  claim every record: Facts {
    if (old self).fits(record) and (old whole).fits(record) { @fits(record) and whole.fits(record) }
  }

  for condition in conditions {
    match condition {
      :compare(comparison) | :negated(:compare(comparison)) => @copy_for(comparison, edit whole)
      :all_of(parts) | :any_of(parts) => @copy_about(parts, edit whole)
      :constant(_) | :negated(_) => {}
    }
  }
}

fn Knowledge.copy_for(edit self, comparison: Comparison, edit whole: Knowledge) {
  claim every record: Facts {
    if (old self).fits(record) and (old whole).fits(record) { @fits(record) and whole.fits(record) }
  }

  if whole.answers.get(comparison) is some(answer) { @answers[comparison] = answer }
  :field(left) = comparison.left else return
  @copy_range(left, edit whole)
  :field(right) = comparison.right else return
  @copy_range(right, edit whole)
  if whole.standings.get((left, right)) is some(ways) { @standings[(left, right)] = ways }
  if whole.standings.get((right, left)) is some(ways) { @standings[(right, left)] = ways }
}

fn Knowledge.copy_range(edit self, field: Text, edit whole: Knowledge) {
  claim every record: Facts {
    if (old self).fits(record) and (old whole).fits(record) { @fits(record) and whole.fits(record) }
  }

  if not @ranges.has(field) and edit whole.ranges.get(field) is some(held) {
    held.freeze()
    @ranges[field] = copy held
  }
}

// A copy of the whole, which shares its ranges with this one.
pub fn Knowledge.fork(edit self) -> Knowledge {
  claim every record: Facts {
    if (old self).fits(record) { @fits(record) and result.fits(record) }
  }

  for _, edit held in @ranges { held.freeze() }
  self
}

// Notes that a condition has this answer. It learns nothing from a choice, such as a true "or".
pub fn Knowledge.learn(edit self, condition: Condition, answer: Bool) {
  claim every record: Facts {
    if (old self).fits(record) and condition.is_true(record) == answer { @fits(record) }
  }

  // This is called for each rule and at each step of a search. A budget that grew with the rules or
  // the effort would multiply the work by those a second time.
  var budget = ItemBudget.least()
  @learn_within(condition, answer, edit budget)
}

// The same, with a budget that's shared with other calls.
pub fn Knowledge.learn_within(
  edit self,
  condition: Condition,
  answer: Bool,
  edit budget: ItemBudget,
) {
  claim every record: Facts {
    if (old self).fits(record) and condition.is_true(record) == answer { @fits(record) }
  }

  match condition {
    :compare(comparison) => {
      if not @is_quick_to_learn(comparison, answer) { @pay_or_forget(comparison, edit budget) }
      @learn_comparison(comparison, answer)
    }
    :negated(inner) => @learn_within(inner, not answer, edit budget)
    :all_of(parts) if answer => @learn_each(parts, answer, edit budget)
    :any_of(parts) if not answer => @learn_each(parts, answer, edit budget)
    :constant(constant) => if constant != answer { @is_contradictory = true }
    :all_of(_) | :any_of(_) => {}
  }
}

fn Knowledge.learn_each(edit self, parts: [Condition], answer: Bool, edit budget: ItemBudget) {
  claim every record: Facts {
    if (old self).fits(record) and parts.all(part => part.is_true(record) == answer) {
      @fits(record)
    }
  }

  for part in parts { @learn_within(part, answer, edit budget) }
}

fn Knowledge.learn_comparison(edit self, comparison: Comparison, answer: Bool) {
  claim every record: Facts {
    if (old self).fits(record) and comparison.is_true(record) == answer { @fits(record) }
  }

  if comparison is Comparison { left: :field(field), operator, right: :value(constant) } {
    @narrow(field, range.passing(operator, constant, answer))
    if operator != :contains { return }
  }

  if comparison is Comparison { left: :field(left), operator, right: :field(right) } {
    @relate(left, operator, right, answer)
    @relate(right, operator.mirrored(), left, answer)
    if operator is not :is_in | :contains { return }
  }

  if @answers.put(comparison, answer) == some(not answer) { @is_contradictory = true }
}

fn Knowledge.relate(edit self, left: Text, operator: Operator, right: Text, answer: Bool) {
  claim every record: Facts {
    if (old self).fits(record)
        and operator.holds(value_of(record, left), value_of(record, right)) == answer {
      @fits(record)
    }
  }

  ways = @standings_between(left, right).filter(way => way.could_give(operator, answer))
  @set_standings(left, right, ways)
}

fn Knowledge.set_standings(edit self, left: Text, right: Text, ways: [Standing]) {
  claim every record: Facts {
    if (old self).fits(record)
        and ways.has(standing_of(value_of(record, left), value_of(record, right))) {
      @fits(record)
    }
  }

  if ways.is_empty() { @is_contradictory = true }
  if range_on_right(@range_of(left), ways) is some(allowed) { @narrow(right, allowed) }
  @standings[(left, right)] = ways
}

// Passes what's known of each field's range on to the fields that it was compared with, and so
// along chains of comparisons. Each pair that it visits costs as much effort as a comparison.
pub fn Knowledge.propagate(edit self, edit effort: Effort) {
  claim every record: Facts {
    if (old self).fits(record) { @fits(record) }
  }

  claim effort.left <= old effort.left

  pairs = @standings.keys()
  for _ in pairs {  // No chain is longer than this.
    invariant every record: Facts {
      if (old self).fits(record) { @fits(record) }
    }

    var has_changed = false
    for (left, right) in pairs {
      if effort.is_spent() or @is_contradictory { return }
      effort.spend(effort_to_compare(@range_of(left).weight() + @range_of(right).weight()))
      ways = @standings_between(left, right)
      before = copy @range_of(right)
      if @standings.get((left, right)) != ways { has_changed = true }
      @set_standings(left, right, ways)
      if @range_of(right) != before { has_changed = true }
    }

    if not has_changed { return }
  }
}

fn Knowledge.standings_between(self, left: Text, right: Text) -> List<Standing> {
  claim every record: Facts {
    if @fits(record) {
      result.has(standing_of(value_of(record, left), value_of(record, right)))
    }
  }

  ways: [Standing] = @standings.get((left, right)) else Standing.all
  if not @ranges.has(left) and not @ranges.has(right) { return ways }
  ways.filter(way => way.could_be(@range_of(left), @range_of(right)))
}

fn Knowledge.narrow(edit self, field: Text, allowed: Range) {
  claim every record: Facts {
    if (old self).fits(record) and allowed.has(value_of(record, field)) { @fits(record) }
  }

  edit held = @ranges.get_or_insert(field, :own(range.everything))
  if allowed is :listed(values) {
    held = :own(held.range().among(values))  // This needs no copy of a range that's shared.
  } else {
    if held is :frozen(shared) { held = :own(copy shared.value) }
    if edit held is :own(own) { own.narrow(allowed) }
  }

  if held.range().shared_with(range.everything) == :nothing { @is_contradictory = true }
}

pub fn Knowledge.range_of(self, field: Text) -> read Range {
  claim every record: Facts {
    if @fits(record) { result.has(value_of(record, field)) }
  }

  if @ranges.get(field) is some(held) { held.range() } else { range.everything }
}

// The work of going through a field's range or a list, measured in items.
pub fn Knowledge.weight_of(self, operand: Operand) -> Size {
  match operand {
    :field(field) => @range_of(field).weight()
    :value(:list(items)) => items.size
    :value(_) => 0
  }
}

// Whether a comparison can be answered or tightened without going through a long range.
pub fn Knowledge.is_quick(self, comparison: Comparison) -> Bool {
  if @weight_of_ranges(comparison) <= range.short { return true }
  comparison is Comparison { left: :field(field), operator: :equal | :is_in, right: :value(_) }
    and @range_of(field).can_look_up(@weight_of(comparison.right) + 1)
}

// Taking values out of a range that's shared means copying it first.
fn Knowledge.is_quick_to_learn(self, comparison: Comparison, answer: Bool) -> Bool {
  :field(field) = comparison.left else return true
  @is_quick(comparison) and (answer or @ranges.get(field) is some(:own(_)))
}

fn Knowledge.weight_of_ranges(self, comparison: Comparison) -> Int {
  left = @weight_of(comparison.left)
  if comparison.right is :field(_) { left + @weight_of(comparison.right) } else { left }
}

// Pays for going through the ranges of a comparison's fields. If the budget is spent, it forgets
// their items instead, so that there's nothing to go through.
pub fn Knowledge.pay_or_forget(edit self, comparison: Comparison, edit budget: ItemBudget) {
  claim every record: Facts {
    if (old self).fits(record) { @fits(record) }
  }

  weight = @weight_of_ranges(comparison)
  if weight <= range.short or budget.pay(weight) { return }
  if comparison.left is :field(left) { @forget_items(left) }
  if comparison.right is :field(right) { @forget_items(right) }
}

fn Knowledge.forget_items(edit self, field: Text) {
  claim every record: Facts {
    if (old self).fits(record) { @fits(record) }
  }

  wider = @range_of(field).without_items()
  @ranges[field] = :own(wider)
}

// The values of a field for which a comparison with a constant would give this answer.
pub fn Knowledge.passing(
  self,
  field: Text,
  operator: Operator,
  constant: Value,
  answer: Bool,
) -> Shared {
  claim every record: Facts {
    if @fits(record) and operator.holds(value_of(record, field), constant) == answer {
      result.covers(value_of(record, field))
    }
  }

  match @range_of(field).shared_with(range.passing(operator, constant, answer)) {
    :only(value) if operator.holds(value, constant) != answer => :nothing
    shared => shared
  }
}

// The answer to a comparison, if what's known settles it.
pub fn Knowledge.answer_to(self, comparison: Comparison) -> Bool? {
  claim every record: Facts {
    if @fits(record) and result is some(answer) { comparison.is_true(record) == answer }
  }

  if comparison is Comparison { left: :field(field), operator, right: :value(constant) } {
    // These are most of what a search asks, and can usually be told without building a range.
    if operator == :equal and not (try @ranges.get(field)).range().has(constant) { return false }
    if operator == :is_in and not @ranges.has(field) { return none }

    if @passing(field, operator, constant, true) == :nothing { return false }
    if @passing(field, operator, constant, false) == :nothing { return true }
    if operator != :contains { return none }
  }

  if comparison is Comparison { left: :field(left), operator, right: :field(right) } {
    ways = @standings_between(left, right)
    if not ways.any(way => way.could_give(operator, true)) { return false }
    if not ways.any(way => way.could_give(operator, false)) { return true }
  }

  @answers.get(comparison)
}
