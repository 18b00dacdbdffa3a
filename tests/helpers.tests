// Helpers for making rules. Each way of drawing them stays with the tests that it's shaped for.
import random { Rng }
import residual { Condition, Rule, RuleSet }

pub fn pick<T: Copy>(edit rng: Rng, choices: [T]) -> T { choices[rng.below(choices.size)] }

pub fn allowing(take when: Condition) -> RuleSet<Text> {
  RuleSet { rules: [Rule { when, outcome: "allow" }], otherwise: "deny" }
}
