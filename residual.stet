// Specializes a rule set to the facts that are already known, and leaves a smaller rule set or a
// filter to run wherever the other facts live.

pub module

import ./core/condition
import ./core/value

pub type Value = value.Value
pub type Operator = value.Operator
pub type Facts = condition.Facts
pub type Operand = condition.Operand
pub type Comparison = condition.Comparison
pub type Condition = condition.Condition
pub type MissingFact = condition.MissingFact
