// How large a condition would be as SQL, and whether PostgreSQL can take it.
import ./condition { Condition }
import ./value { Value }

// A statement can have 65,535 values, so this leaves over 500 for the rest of the user's. It limits
// both a condition's comparisons and the values that they send. Neither count covers the other: a
// time's `==` may send two values and its `in` three, while many comparisons send none.
const max_comparisons = 65_000

// PostgreSQL's parser has room for about 4,000 levels of alternating "and" and "or", and for
// fewer of "or" alone.
pub const max_levels = 2_000

// server/db sends up to 256 MB of values, and a list that's sent as JSON can take up 268 MB in
// PostgreSQL. With `item_bytes` added for each item, neither is reached.
pub const max_bytes = 250_000_000
const item_bytes = 16

pub type TooLarge = comparisons | levels | bytes

TooLarge is Shown {
  fn text(self) -> Text {
    reason = match self {
      :comparisons => "it has more than {max_comparisons.with_commas()} comparisons"
      :levels => "it's nested more than {max_levels.with_commas()} levels deep"
      :bytes => "its values take up more than {max_bytes / 1_000_000} MB"
    }

    "the condition is too large for PostgreSQL: {reason}"
  }
}

// What's been counted so far. It never passes a limit, since that fails at once.
pub type Bulk {
  comparisons: Comparisons = 0,
  pub readonly bytes: ByteCount = 0,
  pub readonly longest_list: Size = 0,
}

type Comparisons = Int where 0 <= it <= max_comparisons
type ByteCount = Int where 0 <= it <= max_bytes
type Level = Int where 0 <= it <= max_levels

// Measures a condition before it's written, so that no time or stack is spent on one that's too
// large.
pub fn Bulk.of(condition: Condition) -> Bulk fails TooLarge {
  var bulk = Bulk {}
  bulk.add(condition, 0)
  bulk
}

// How many values a condition sends depends on its columns' types, and is only known once it's
// written.
pub fn check_values_sent(count: Size) fails TooLarge {
  if count > max_comparisons { fail :comparisons }
}

fn Bulk.add(edit self, condition: Condition, level: Level) fails TooLarge {
  match condition {
    :constant(_) => {}
    :compare(comparison) => {
      @comparisons = Comparisons.of(@comparisons + 1) else fail :comparisons
      if comparison.right is :value(value) { @add_value(value) }
    }
    :negated(inner) => @add(inner, level)
    :all_of(parts) | :any_of(parts) => {
      inner_level = Level.of(level + levels_for(parts.size)) else fail :levels
      for part in parts { @add(part, inner_level) }
    }
  }
}

// A group is written as two halves, and so is each half.
fn levels_for(part_count: Size) -> Size {
  var levels = 0, left = part_count
  while left > 1 {
    decreases left

    left = left.ceil_div(2)
    levels += 1
  }

  levels
}

fn Bulk.add_value(edit self, value: Value) fails TooLarge {
  // A list in an array is escaped once as JSON, which is how a value is printed, and then again.
  printed = if value is :list(_) { "" } else { "{value}" }
  escapes = printed.bytes.count(byte => byte is '"' | '\\')
  @bytes = ByteCount.of(@bytes + item_bytes + printed.size + escapes) else fail :bytes
  if value is :list(items) {
    @longest_list = max(@longest_list, items.size)
    for item in items { @add_value(item) }
  }
}
