// A column as SQL names it.
part of postgres

// A column's type, with its name as SQL, as in `:bigint("d.owner_id")`. T stands for its table.
pub type Column<T> =
  | smallint(Fragment<Name<T, Numbers>>)
  | integer(Fragment<Name<T, Numbers>>)
  | bigint(Fragment<Name<T, Numbers>>)
  | boolean(Fragment<Name<T, Booleans>>)
  | text(Fragment<Name<T, Texts>>)
  | varchar(Fragment<Name<T, Texts>>)
  | uuid(Fragment<Name<T, Uuids>>)
  | timestamptz(Fragment<Name<T, Times>>)
  | timestamp(Fragment<Name<T, Times>>)
  | smallint_array(Fragment<Name<T, SmallintArrays>>)
  | integer_array(Fragment<Name<T, IntegerArrays>>)
  | bigint_array(Fragment<Name<T, BigintArrays>>)
  | boolean_array(Fragment<Name<T, BooleanArrays>>)
  | text_array(Fragment<Name<T, TextArrays>>)
  | varchar_array(Fragment<Name<T, VarcharArrays>>)
  | uuid_array(Fragment<Name<T, UuidArrays>>)

// A user's `stet test` tries every fragment of a type in every place that takes that type. So two
// columns share a type of name only if they're in one table, and the same SQL is valid for both.
pub type Name<T, Kind> {}

type Anything {}
pub type Numbers {}
pub type Booleans {}
pub type Texts {}
pub type Uuids {}
pub type Times {}
pub type SmallintArrays {}
pub type IntegerArrays {}
pub type BigintArrays {}
pub type BooleanArrays {}
pub type TextArrays {}
pub type VarcharArrays {}
pub type UuidArrays {}

fn Column.column_type(self) -> ColumnType {
  match self {
    :smallint(_) => :single(:smallint)
    :integer(_) => :single(:integer)
    :bigint(_) => :single(:bigint)
    :boolean(_) => :single(:boolean)
    :text(_) | :varchar(_) => :single(:text)
    :uuid(_) => :single(:uuid)
    :timestamptz(_) | :timestamp(_) => :single(:time)
    :smallint_array(_) => :array(:smallint)
    :integer_array(_) => :array(:integer)
    :bigint_array(_) => :array(:bigint)
    :boolean_array(_) => :array(:boolean)
    :text_array(_) | :varchar_array(_) => :array(:text)
    :uuid_array(_) => :array(:uuid)
  }
}

// The name, for SQL that's valid whatever the column's type.
fn Column.any_name(self) -> Fragment<Name<T, Anything>> {
  match self {
    :smallint(name) | :integer(name) | :bigint(name) => "{name}"
    :boolean(name) => "{name}"
    :text(name) | :varchar(name) => "{name}"
    :uuid(name) => "{name}"
    :timestamptz(name) | :timestamp(name) => "{name}"
    :smallint_array(name) => "{name}"
    :integer_array(name) => "{name}"
    :bigint_array(name) => "{name}"
    :boolean_array(name) => "{name}"
    :text_array(name) => "{name}"
    :varchar_array(name) => "{name}"
    :uuid_array(name) => "{name}"
  }
}
