// Generic code is only proved for the types that it's called with. So this calls it with each kind
// of outcome that a user might choose, including those whose `==` is least like being the same.
part of proved

// It has cases with and without contents.
pub type Verdict = allow | deny(Text) | limit(Quota)
pub data Quota { requests: Int, scopes: List<Text>, extras: Map<Text, Bool> }

// Its own `equals` ignores a field, and isn't even symmetric or transitive.
pub type Lopsided { rank: u8, label: Text }

pub Lopsided is Equal {
  fn equals(self, other: Lopsided) -> Bool { Int(@rank) + 1 == Int(other.rank) }
}

pub data Call<Outcome: Owned + Copy + Equal> {
  rules: RuleSet<Outcome>,
  wanted: Outcome,
  known: Facts,
  store: Store,
  table: Table<Int>,
  record: Facts,
  effort: Size,
}

pub fn with_each_kind_of_outcome(
  texts: Call<Text>,
  flags: Call<Bool>,
  numbers: Call<Int>,
  floats: Call<F64>,
  variants: Call<Verdict>,
  lopsided: Call<Lopsided>,
) {
  make_each_call(texts)
  make_each_call(flags)
  make_each_call(numbers)
  make_each_call(floats)
  make_each_call(variants)
  make_each_call(lopsided)
}

fn make_each_call<Outcome: Owned + Copy + Equal>(call: Call<Outcome>) {
  Call { rules, wanted, known, store, table, record, effort } = call
  _ = rules.fields()
  _ = decide_in_two_steps(rules, known, record, effort)
  _ = store_keeps(rules, wanted, known, store, record, effort)
  _ = passes_filter(rules, wanted, known, store, record, effort)
  _ = table.filter_for(rules, wanted, known, effort) catch _ { return }
}
