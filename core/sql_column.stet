// A column as SQL names it, and the test that it has the type that it's said to.
part of postgres

// A column's type, with its name as SQL, as in `:bigint("d.owner_id")`. T stands for its table.
pub type Column<T> =
  | smallint(Fragment<Name<T, Smallints>>)
  | integer(Fragment<Name<T, Integers>>)
  | bigint(Fragment<Name<T, Bigints>>)
  | boolean(Fragment<Name<T, Booleans>>)
  | text(Fragment<Name<T, Texts>>)
  | varchar(Fragment<Name<T, Texts>>)
  | uuid(Fragment<Name<T, Uuids>>)
  | timestamptz(Fragment<Name<T, Times>>)
  | timestamp(Fragment<Name<T, Times>>)
  | smallint_array(Fragment<Name<T, SmallintArrays>>)
  | integer_array(Fragment<Name<T, IntegerArrays>>)
  | bigint_array(Fragment<Name<T, BigintArrays>>)
  | boolean_array(Fragment<Name<T, BooleanArrays>>)
  | text_array(Fragment<Name<T, TextArrays>>)
  | varchar_array(Fragment<Name<T, VarcharArrays>>)
  | uuid_array(Fragment<Name<T, UuidArrays>>)
  // For a database that has the extension `intarray`. They're cases of their own because server/db
  // refuses their SQL wherever it has to read a statement, as it does beside a table's rows.
  | smallint_array_with_intarray(Fragment<Name<T, WithIntarray<SmallintArrays>>>)
  | integer_array_with_intarray(Fragment<Name<T, WithIntarray<IntegerArrays>>>)

// A user's `stet test` may try a fragment in any place that takes its type. So two columns share a
// type of name only if they're in one table, and the same SQL is valid for both.
//
// But it may try a name in just one of the conditions that take it directly. So each of those has
// to reject a column of the wrong type, and SQL that doesn't takes the name as a `Side` or as
// `Anything`.
pub type Name<T, Kind> {}

// One side of a comparison of two numbers, two texts or two times.
type Side<T, Kind> {}

type Anything {}
type Numbers {}
type CollatedTexts {}
pub type Smallints {}
pub type Integers {}
pub type Bigints {}
pub type Booleans {}
pub type Texts {}
pub type Uuids {}
pub type Times {}
pub type SmallintArrays {}
pub type IntegerArrays {}
pub type BigintArrays {}
pub type BooleanArrays {}
pub type TextArrays {}
pub type VarcharArrays {}
pub type UuidArrays {}
pub type WithIntarray<Kind> {}

fn Column.column_type(self) -> ColumnType {
  match self {
    :smallint(_) => :single(:smallint)
    :integer(_) => :single(:integer)
    :bigint(_) => :single(:bigint)
    :boolean(_) => :single(:boolean)
    :text(_) | :varchar(_) => :single(:text)
    :uuid(_) => :single(:uuid)
    :timestamptz(_) | :timestamp(_) => :single(:time)
    :smallint_array(_) | :smallint_array_with_intarray(_) => :array(:smallint)
    :integer_array(_) | :integer_array_with_intarray(_) => :array(:integer)
    :bigint_array(_) => :array(:bigint)
    :boolean_array(_) => :array(:boolean)
    :text_array(_) | :varchar_array(_) => :array(:text)
    :uuid_array(_) => :array(:uuid)
  }
}

// The name, for SQL that's valid whatever the column's type.
fn Column.any_name(self) -> Fragment<Name<T, Anything>> {
  match self {
    :smallint(name) => "{name}"
    :integer(name) => "{name}"
    :bigint(name) => "{name}"
    :boolean(name) => "{name}"
    :text(name) | :varchar(name) => "{name}"
    :uuid(name) => "{name}"
    :timestamptz(name) | :timestamp(name) => "{name}"
    :smallint_array(name) => "{name}"
    :integer_array(name) => "{name}"
    :bigint_array(name) => "{name}"
    :boolean_array(name) => "{name}"
    :text_array(name) => "{name}"
    :varchar_array(name) => "{name}"
    :uuid_array(name) => "{name}"
    :smallint_array_with_intarray(name) => "{name}"
    :integer_array_with_intarray(name) => "{name}"
  }
}

// A user's `stet test` only tries the SQL that their program can reach, which is all that this is
// for.
fn Table.reach_type_tests(self) {
  for _, column in @columns { _ = column.type_test() }
}

// A condition that's never sent. A user's `stet test` still tries it in each of their statements,
// and PostgreSQL rejects it if the column would be compared wrongly under this description.
//
// PostgreSQL compares single values of many similar types, but two arrays only if they have the
// same type. An array's items take the widest of their types, so a narrower column is accepted.
fn Column.type_test(self) -> SqlCondition<T> {
  match self {
    :smallint(name) => "array_append(array[0::smallint], {name}) = array[0::smallint]"
    :integer(name) => "array_append(array[0::integer], {name}) = array[0::integer]"
    :bigint(name) => "array_append(array[0::bigint], {name}) = array[0::bigint]"
    // `nullif` has the type that the column is compared as. That's text for a varchar, but not for
    // a char(n) or a citext, whose `=` ignores padding or case.
    :text(name) | :varchar(name) => "array_append(null, nullif({name}, '')) = array[''::text]"
    // A date passes the first part, but the difference of two is a number.
    :timestamptz(name) | :timestamp(name) =>
      "array_append(array[now()], {name}) = array[now()] and {name} - {name} = now() - now()"
    // With `intarray`, the second `@>` is ambiguous, as it always is for an array of smallints.
    :integer_array(name) => "{name} @> array[0] and array[0::smallint] @> array[0::smallint]"
    else => "true"  // The conditions that take these names fit no other type.
  }
}
