// Converts between a time column and Unix time. The same SQL serves a column with a time zone and
// one without, and none of it depends on the connection's zone.
part of postgres

const seconds_in_day = 86_400

// The fraction is removed first, since the epoch of a far time is otherwise rounded, and may go up.
fn unix_time<T>(name: Fragment<Name<T, Times>>) -> Fragment<Side<T, Numbers>> {
  """
    case {name} when 'infinity' then 9223372036854775807 when '-infinity' then -9223372036854775808
    else date_part('epoch', date_trunc('second', {name}))::bigint end
    """
}

// Compares the column itself with the start of a second, which is the form that an index answers.
fn compared_with_time<T>(
  name: Fragment<Name<T, Times>>,
  operator: Operator,
  second: Int,
) -> SqlCondition<T> {
  proved require column.is_time(second)

  // A text is sent with no type, so it's read as the column's own. A cast from the other type of
  // time would use the connection's zone.
  plain_comparison<T, Times>("{name}", operator, "{time_text(second)}")
}

// A Moment doesn't reach as far as PostgreSQL's times, and `to_timestamp` rounds the far ones. This
// is a Julian day, which counts from the first of them, and a time of day in UTC.
fn time_text(second: Int) -> Text {
  proved require column.is_time(second)

  if second == minus_infinity { return "-infinity" }
  if second == infinity { return "infinity" }

  elapsed = second - first_second
  clock = [elapsed / 3_600 % 24, elapsed / 60 % 60, elapsed % 60].map(part => part.zero_pad(2))
  "J{elapsed / seconds_in_day} {clock.join(":")}+00"
}
