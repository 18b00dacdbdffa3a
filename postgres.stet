// Makes a filter whose store's part is SQL for PostgreSQL. Only a program that uses this module has
// to grant the package `may use Sql`.

pub module

part core/sql_column, core/sql_writing

must only panic explicitly
must terminate

import sql { Fragment }

import ./core/bulk { Bulk }
import ./core/column { Check, ColumnType }
import ./core/rules { default_effort }
import ./residual { Comparison, Condition, Facts, Operator, RuleSet, Store, Value }

// Says which column has each field. T is a type of your own that stands for the table.
pub type Table<T> { columns: Map<Text, Column<T>> }

pub data RepeatedField { field: Text }

RepeatedField is Shown {
  fn text(self) -> Text { "the table's description gives the field {@field} twice" }
}

pub fn Table.new(take fields: List<(Text, Column<T>)>) -> Table<T> fails RepeatedField {
  var columns = Map<Text, Column<T>>()
  for (field, column) in take fields {
    if columns.has(field) { fail RepeatedField { field } }
    columns[field] = column
  }

  Table { columns }
}

// The store that has this table's fields, and can do everything.
pub fn Table.store(self) -> Store { Store { fields: @columns.keys() } }

// A condition on the rows of the table T, which goes in a statement as any fragment does.
pub type SqlCondition<T> = Fragment<ConditionOn<T>>
pub type ConditionOn<T> {}

pub type TooLarge = bulk.TooLarge

// A row qualifies if it meets `sql` and then `afterward`. `in_store` is the condition that `sql`
// stands for, to print or to keep.
pub data SqlFilter<T> { sql: SqlCondition<T>, in_store: Condition, afterward: Condition }

// Returns the filter that the rules give for this table's store, with the store's part as SQL.
pub fn Table.filter_for<T, Outcome: Owned + Copy + Equal>(
  self,
  rules: RuleSet<Outcome>,
  wanted: Outcome,
  known: Facts,
  effort: Size = default_effort,
) -> SqlFilter<T> fails TooLarge {
  filter = rules.filter_for(wanted, known, @store(), effort)
  SqlFilter {
    sql: @sql_of(filter.in_store),
    in_store: filter.in_store,
    afterward: filter.afterward,
  }
}
