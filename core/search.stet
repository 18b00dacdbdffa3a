// Finds out that conditions can't all be true, by trying cases. That can take exponential time, so
// a search has a limit on its effort, and one that gives up says that they might be.
import ./condition { Condition, Facts }
import ./fold { group_is_true }
import ./knowledge { Knowledge }
import ./work { Effort, effort_to_answer, effort_to_copy }

// Conditions that are all taken to be true.
pub type Premises {
  pub readonly knowledge: Knowledge,
  // The part of them that Knowledge can't hold.
  choices: List<Condition>,
  // About how much effort it takes to copy both.
  size: Int,
}

pub spec fn Premises.fit(self, record: Facts) -> Bool {
  @knowledge.fits(record) and group_is_true(true, @choices, record)
}

pub fn Premises.new() -> Premises {
  claim every record: Facts { result.fit(record) }

  Premises { knowledge: Knowledge(), choices: [], size: 0 }
}

// The condition should be in normal form, or some of it is forgotten.
pub fn Premises.add(edit self, take condition: Condition) {
  claim every record: Facts {
    if (old self).fit(record) and (old condition).is_true(record) { @fit(record) }
  }

  @size = @size.saturating_add(effort_to_copy(condition))
  @knowledge.learn(condition, true)
  var parts = fold.parts_of(true, condition)
  parts.retain(is_choice)
  @choices.append(parts)
}

// What's known that bears on a condition.
pub fn Premises.about(edit self, condition: Condition) -> Knowledge {
  claim every record: Facts {
    if (old self).fit(record) { @fit(record) and result.fits(record) }
  }

  @knowledge.about([condition])
}

// Whether no record can meet both the premises and this condition. `effort` is about how many
// comparisons it may look at.
pub fn Premises.rule_out(edit self, condition: Condition, effort: Size) -> Bool {
  claim identical(self, old self)
  claim every record: Facts {
    if result and @fit(record) { not condition.is_true(record) }
  }

  var own = Effort(effort)
  @search(condition, edit own)
}

fn Premises.search(edit self, condition: Condition, edit effort: Effort) -> Bool {
  claim identical(self, old self)
  claim every record: Facts {
    if result and @fit(record) { not condition.is_true(record) }
  }

  if condition == :constant(false) or @knowledge.is_contradictory { return true }

  // The condition joins the list for a moment, so that the list needn't be copied.
  @choices.push(condition)
  is_ruled_out = is_impossible(@choices, @knowledge, edit effort)
  _ = @choices.pop()
  is_ruled_out
}

// The same for a condition that's made of many rules, each of which gets an effort of its own.
// In such a condition, an "and" ends with the rules that come after its refusals. A rule can have
// any number of cases, so their searches and their copies of the premises are also paid from
// `total`.
pub fn Premises.rule_out_by_cases(
  edit self,
  condition: Condition,
  effort: Size,
  edit total: Effort,
) -> Bool {
  claim identical(self, old self)
  claim every record: Facts {
    if result and @fit(record) { not condition.is_true(record) }
  }

  if @knowledge.is_contradictory { return true }
  if condition is :any_of(cases) {
    for case in cases {
      if not @rule_out_by_cases(case, effort, edit total) { return false }
    }

    return true
  }

  if @plainly_rules_out(condition, edit total) { return true }
  if total.is_spent() { return false }
  total.spend(@size)
  total.spend(effort_to_copy(condition))
  if condition is :all_of(parts) and parts.last() is some(last) and is_choice(last) {
    var narrower = copy self
    narrower.add(:all_of(parts[..parts.size - 1]))
    return narrower.rule_out_by_cases(last, effort, edit total)
  }

  var own = Effort(effort)
  is_ruled_out = @search(condition, edit own)
  total.spend(effort.saturating_sub(own.left))
  is_ruled_out
}

// Whether what's known shows a condition to be false by its comparisons one at a time. That takes
// no copies and no cases.
pub fn Premises.plainly_rules_out(self, condition: Condition, edit effort: Effort) -> Bool {
  claim every record: Facts {
    if result and @knowledge.fits(record) { not condition.is_true(record) }
  }

  match condition {
    :compare(comparison) | :negated(:compare(comparison)) => {
      if effort.is_spent() { return false }
      effort.spend(effort_to_copy(condition))
      @knowledge.is_quick(comparison)
        and @knowledge.answer_to(comparison) == some(condition is :negated(_))
    }
    :all_of(parts) => {
      for part in parts {
        if effort.is_spent() { break }
        if @plainly_rules_out(part, edit effort) { return true }
      }

      false
    }
    :any_of(parts) => {
      for part in parts {
        if not @plainly_rules_out(part, edit effort) { return false }
      }

      true
    }
    :constant(_) | :negated(_) => condition == :constant(false)
  }
}

// allow(deep-input): each call settles a comparison and pays for all that are left, so the depth is
// about the square root of the effort at most.
fn is_impossible(conditions: [Condition], take knowledge: Knowledge, edit effort: Effort) -> Bool {
  decreases effort.left
  claim terminates
  claim effort.left <= old effort.left
  claim every record: Facts {
    if result and (old knowledge).fits(record) { not group_is_true(true, conditions, record) }
  }

  // The newest come first, since they settle the most.
  var open = List<Condition>(), has_learned = false
  for condition in reverse conditions {
    invariant every record: Facts {
      if (old knowledge).fits(record) and group_is_true(true, conditions, record) {
        knowledge.fits(record) and group_is_true(true, open, record)
      }
    }

    if effort.is_spent() { return false }
    effort.spend(1)
    rest = unsettled(condition, knowledge, edit effort)
    knowledge.learn(rest, true)
    if knowledge.is_contradictory { return true }

    var parts = fold.parts_of(true, rest)
    if not parts.all(is_choice) { has_learned = true }
    parts.retain(is_choice)
    open.append(parts)
  }

  knowledge.propagate(edit effort)
  if knowledge.is_contradictory { return true }
  first = open.first() else return false
  if has_learned { return is_impossible(open, knowledge, edit effort) }

  guess = first_comparison(first)
  var if_true = knowledge.fork()
  if_true.learn(guess, true)
  knowledge.learn(guess, false)
  is_impossible(open, if_true, edit effort) and is_impossible(open, knowledge, edit effort)
}

// What's left of a condition without the comparisons whose answers are known.
fn unsettled(condition: Condition, knowledge: Knowledge, edit effort: Effort) -> Condition {
  claim every record: Facts {
    if knowledge.fits(record) { result.is_true(record) == condition.is_true(record) }
  }

  claim effort.left <= old effort.left

  match condition {
    :compare(comparison) | :negated(:compare(comparison)) => {
      if effort.is_spent() { return condition }  // The caller is about to give up.
      effort.spend(effort_to_answer(comparison, knowledge))
      answer = knowledge.answer_to(comparison) else return condition
      :constant(answer == (condition is :compare(_)))
    }
    :all_of(parts) => unsettled_group(true, parts, knowledge, edit effort)
    :any_of(parts) => unsettled_group(false, parts, knowledge, edit effort)
    :constant(_) | :negated(_) => condition
  }
}

fn unsettled_group(
  needs_all: Bool,
  parts: [Condition],
  knowledge: Knowledge,
  edit effort: Effort,
) -> Condition {
  claim every record: Facts {
    if knowledge.fits(record) {
      result.is_true(record) == group_is_true(needs_all, parts, record)
    }
  }

  claim effort.left <= old effort.left

  var kept = List<Condition>()
  for part in parts {
    rest = unsettled(part, knowledge, edit effort)
    if rest == :constant(not needs_all) { return rest }
    kept.push(rest)
  }

  fold.group(needs_all, kept)
}

fn is_choice(condition: Condition) -> Bool { condition is :any_of(_) }

fn first_comparison(condition: Condition) -> Condition {
  if condition is :all_of([first, ..]) | :any_of([first, ..]) {
    first_comparison(first)
  } else {
    condition
  }
}
