// Keeps PostgreSQL from choosing a slow plan for a condition that has a long list.
part of postgres

// Up to this size, it costs little to search a list from its start for each row.
const max_short_list = 100

// The SQL as it goes in a user's statement: in brackets, and planned at each run if need be.
fn for_statement<T>(written: SqlCondition<T>, longest_list: Size) -> SqlCondition<T> {
  if longest_list > max_short_list {
    "({written} and {planned_each_time<T>()})"
  } else {
    "({written})"
  }
}

// After a statement's fifth run, PostgreSQL may change to one plan for all values, if that looks
// cheaper. It supposes that a list has 10 items, and searches the list from its start for each row.
// So this condition, which is always true and never counts anything, looks very costly in any plan
// that doesn't know its value.
fn planned_each_time<T>() -> SqlCondition<T> {
  is_counted = false
  "(select count(*) from generate_series(1, 1000000000000) as n where {is_counted}) = 0"
}
