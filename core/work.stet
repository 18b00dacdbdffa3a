// Rations the two kinds of work that could otherwise take minutes. Running out of either leaves a
// longer result, and never a wrong one.
//
// - `Effort` pays for searching, and counts comparisons. A search that has spent it gives up.
// - `ItemBudget` pays for going through long ranges while tightening and learning, and counts their
//   items. Those jobs have to finish, so once it's spent they forget the items and carry on.
//
// Neither can be copied, so nothing is spent twice.
import ./condition { Comparison, Condition }
import ./knowledge { Knowledge }

// How many more comparisons a search may look at. Its last step may cost more than is left.
pub unique type Effort { pub readonly left: Int }

pub fn Effort.new(comparisons: Int) -> Effort { Effort { left: comparisons } }

// For all the searches of a condition that's made from this many rules.
pub fn Effort.for_rules(rule_count: Size, effort: Size) -> Effort {
  Effort(ration_for(rule_count, effort))
}

pub fn Effort.is_spent(self) -> Bool { @left <= 0 }

pub fn Effort.spend(edit self, cost: Int) { @left = @left.saturating_sub(cost) }

// A comparison takes about as long as going through this many items of a list.
const items_per_comparison = 8

// However long its lists are, a search can afford a few comparisons, which is enough to see that a
// rule repeats one just before it.
const max_effort_per_comparison = 2_500

pub type ComparisonEffort = Int where 1 <= it <= max_effort_per_comparison

// The effort of one comparison that goes through this many items.
pub fn effort_to_compare(items: Int) -> ComparisonEffort {
  require items >= 0

  min(1 + items / items_per_comparison, max_effort_per_comparison)
}

// The effort that it takes to answer or learn a comparison, which may mean going through its list
// and those in its fields' ranges.
pub fn effort_to_answer(comparison: Comparison, knowledge: Knowledge) -> ComparisonEffort {
  if comparison is Comparison { left: :field(field), operator: :equal, right: :value(_) }
      and knowledge.range_of(field) is :open(_)
      and knowledge.range_of(field).can_look_up(1) {
    return 1  // One value is looked up among those that are excluded, or joins them.
  }

  effort_to_compare(knowledge.weight_of(comparison.left) + knowledge.weight_of(comparison.right))
}

// The effort that it takes to copy what a condition says, or what's learned from it.
pub fn effort_to_copy(condition: Condition) -> Int {
  claim result >= 0

  match condition {
    :compare(Comparison { right: :value(:list(items)), .. }) =>
      1 + items.size / items_per_comparison
    :constant(_) | :compare(_) => 1
    :negated(inner) => effort_to_copy(inner)
    :all_of(parts) | :any_of(parts) => {
      var cost = 0
      for part in parts { cost = cost.saturating_add(effort_to_copy(part)) }

      cost
    }
  }
}

// How many more items of long ranges a job may go through. A condition can have any number of
// comparisons, so they can't each be allowed to go through one.
pub unique type ItemBudget { left: Int }

pub fn ItemBudget.new(items: Int) -> ItemBudget { ItemBudget { left: items } }

// For tightening a condition that's made from this many rules.
pub fn ItemBudget.for_rules(rule_count: Size, effort: Size) -> ItemBudget {
  ItemBudget(ration_for(rule_count, effort))
}

// What any job gets, however few its rules and however little its effort.
pub fn ItemBudget.least() -> ItemBudget { ItemBudget(extra_effort * extra_rules) }

// However long the ranges are, the least budget can afford to go through them four times.
const max_items_per_comparison = 250_000

// Pays for one comparison that goes through this many items. Returns false if nothing was left.
pub fn ItemBudget.pay(edit self, items: Int) -> Bool {
  require items >= 0

  if @left <= 0 { return false }
  @left -= min(items, max_items_per_comparison)
  true
}

// A caller who allows no effort turns the search off, but still has conditions tightened and
// checked one comparison at a time. So a whole job gets this much for each rule besides the
// caller's effort.
const extra_effort = 10_000

// One rule can have thousands of choices, each of which takes as much work as a short rule. So a
// job is rationed as if it had this many rules more.
const extra_rules = 100

// The size of a whole job's ration, in comparisons for an Effort or in items for an ItemBudget. It
// grows with the number of rules and not with their length, so that a rule's choices can't multiply
// the work. The constants are rough, but they decide what's kept in the result for a large input.
fn ration_for(rule_count: Size, effort: Size) -> Int {
  (effort + extra_effort).saturating_mul(rule_count + extra_rules)
}
