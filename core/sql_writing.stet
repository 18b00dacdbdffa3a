// Writes a condition as SQL. Each piece is true just where its condition is, and is false or null
// elsewhere. "And" and "or" keep that so, but SQL's `not` wouldn't, since it leaves a null as it
// is.
//
// Every literal here has to be valid SQL by itself, whichever fragments of the right types fill it
// (see `Name`).
part of postgres

fn Table.sql_of(self, condition: Condition) -> SqlCondition<T> {
  proved require condition.is_normal(), @store().understands(condition)

  match condition {
    :constant(true) => "true"
    :constant(false) => "false"
    :compare(comparison) => @comparison_sql(comparison, is_negated: false)
    :negated(:compare(comparison)) => @comparison_sql(comparison, is_negated: true)
    :negated(inner) => negation(@sql_of(inner))
    :all_of(parts) => joined(true, parts.map(part => @sql_of(part)))
    :any_of(parts) => joined(false, parts.map(part => @sql_of(part)))
  }
}

// Joins parts by "and" if `needs_all`, or else by "or". A fragment can't be added to, so joining
// them one at a time would take quadratic time, and nest an "or" as deep as it's long.
fn joined<T>(needs_all: Bool, parts: [SqlCondition<T>]) -> SqlCondition<T> {
  decreases parts.size

  if parts.is_empty() {
    return if needs_all { "true" } else { "false" }
  }

  if parts is [only] { return only }

  middle = parts.size / 2
  (front, back) = (joined(needs_all, parts[..middle]), joined(needs_all, parts[middle..]))
  if needs_all { "{front} and {back}" } else { "({front} or {back})" }
}

fn negation<T>(inner: SqlCondition<T>) -> SqlCondition<T> { "({inner}) is not true" }

fn Table.comparison_sql(self, comparison: Comparison, is_negated: Bool) -> SqlCondition<T> {
  proved require comparison.left is :field(_)
  proved require every field: Text {
    if comparison.mentions(field) { @has_column(field) }
  }

  Comparison { left, operator, right } = comparison
  :field(field) = left else panic("the store's part has a field on each comparison's left")
  column = @column_of(field)
  match right {
    :value(value) => column.check_sql(column.column_type().check_for(operator, value, is_negated))
    :field(other) => {
      compared = column.compared_with(operator, @column_of(other))
      if is_negated { negation(compared) } else { compared }
    }
  }
}

fn Table.column_of(self, field: Text) -> read Column<T> {
  @columns.get(field) else panic("the store's part only mentions the table's fields")
}

fn Column.check_sql(self, check: Check) -> SqlCondition<T> {
  proved require @column_type().accepts(check)

  name = @any_name()
  match check {
    :fails_always => "false"
    :is_null => "{name} is null"
    :one_of(values) => @is_one_of(values)
    :number_limit(operator, limit) => match self {
      :timestamptz(time) | :timestamp(time) => compared_with_time(time, operator, limit)
      else => plain_comparison<T, Numbers>(@as_number(), operator, "{limit}")
    }
    :text_limit(operator, limit) =>
      plain_comparison<T, Texts>(@as_text(), operator, "{limit}::text")
    :has_item(:null) => "to_jsonb({name}) @> '[null]'"
    :has_item(item) => @has_item(item)
    :both(first, second) => "{@check_sql(first)} and {@check_sql(second)}"
    :or_null(inner) => "({@check_sql(inner)} or {name} is null)"
    :negated(inner) => negation(@check_sql(inner))
  }
}

// A list is sent as one array, however long it is. That has the column's own type, since PostgreSQL
// otherwise searches it from its start for each row. Equal texts have equal bytes under every
// deterministic collation, so the column keeps its own, which is its index's.
fn Column.is_one_of(self, values: [Value]) -> SqlCondition<T> {
  sent = values.map(as_sent)
  if @column_type() is :single(_) and sent is [only] { return "{@as_value()} = {only}" }
  match self {
    :smallint(_) => "{@as_number()} = any({sent}::smallint[])"
    :integer(_) => "{@as_number()} = any({sent}::integer[])"
    :bigint(_) | :timestamptz(_) | :timestamp(_) => "{@as_number()} = any({sent}::bigint[])"
    :boolean(name) => "{name} = any({sent}::boolean[])"
    :text(name) | :varchar(name) => {
      text: Fragment<Side<T, CollatedTexts>> = "{name}"
      "{text} = any({sent}::text[])"
    }
    :uuid(name) => "{name} = any({sent}::uuid[])"
    // An array can't hold lists of different sizes, so they go as JSON.
    else => "to_jsonb({@any_name()}) = any({sent}::jsonb[])"
  }
}

// This is the form that a GIN index answers. It needs the same type on both sides.
fn Column.has_item(self, item: Value) -> SqlCondition<T> {
  sent = [as_sent(item)]
  match self {
    :smallint_array(name) => "{name} @> {sent}::smallint[]"
    :integer_array(name) => "{name} @> {sent}::integer[]"
    :bigint_array(name) => "{name} @> {sent}::bigint[]"
    :boolean_array(name) => "{name} @> {sent}::boolean[]"
    :text_array(name) => "{name} @> {sent}::text[]"
    :varchar_array(name) => "{name} @> {sent}::varchar[]"
    :uuid_array(name) => "{name} @> {sent}::uuid[]"
    // A bare `@>` would be the extension's, which fails on a null and can't use a plain index.
    :smallint_array_with_intarray(name) => "{name} operator(pg_catalog.@>) {sent}::smallint[]"
    :integer_array_with_intarray(name) => "{name} operator(pg_catalog.@>) {sent}::integer[]"
    else => "false"
  }
}

fn as_sent(value: Value) -> sql.Value {
  match value {
    :null => :null
    :flag(flag) => :bool(flag)
    :number(number) => :int(number)
    :text(text) => :text(text)
    :list(_) => :text("{value}")  // A value is printed as JSON.
  }
}

// Columns of any two types can be compared as JSON, which tells kinds of value apart just as the
// package does, and has no collation. Numbers and texts are quicker to compare as they are.
fn Column.compared_with(self, operator: Operator, other: Column<T>) -> SqlCondition<T> {
  (left, right) = (@as_value(), other.as_value())
  match (@column_type(), operator, other.column_type()) {
    (_, :is_in, :array(_)) => "to_jsonb({right}) @> jsonb_build_array({left})"
    (:array(_), :contains, _) => "to_jsonb({left}) @> jsonb_build_array({right})"
    (
      :single(:smallint | :integer | :bigint | :time),
      _,
      :single(:smallint | :integer | :bigint | :time),
    ) => plain_comparison(@as_number(), operator, other.as_number())
    (:single(:text | :uuid), _, :single(:text | :uuid)) =>
      plain_comparison(@as_text(), operator, other.as_text())
    (_, :equal, _) => "to_jsonb({left}) is not distinct from to_jsonb({right})"
    else => "false"
  }
}

// The column's value as the rules see it, for SQL that's valid whatever its type.
fn Column.as_value(self) -> Fragment<Name<T, Anything>> {
  if self is :timestamptz(name) | :timestamp(name) { "{unix_time(name)}" } else { @any_name() }
}

fn Column.as_number(self) -> Fragment<Side<T, Numbers>> {
  match self {
    :smallint(name) => "{name}"
    :integer(name) => "{name}"
    :bigint(name) => "{name}"
    :timestamptz(name) | :timestamp(name) => unix_time(name)
    else => panic("only a column of numbers or times is compared as a number")
  }
}

// The collation "C" orders texts by their bytes.
fn Column.as_text(self) -> Fragment<Side<T, Texts>> { "{@any_name()}::text collate \"C\"" }

fn plain_comparison<T, Kind>(
  left: Fragment<Side<T, Kind>>,
  operator: Operator,
  right: Fragment<Side<T, Kind>>,
) -> SqlCondition<T> {
  match operator {
    :equal => "{left} is not distinct from {right}"
    :less => "{left} < {right}"
    :at_most => "{left} <= {right}"
    :greater => "{left} > {right}"
    :at_least => "{left} >= {right}"
    :is_in | :contains => "false"
  }
}
