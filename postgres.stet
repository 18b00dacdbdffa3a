// Makes a filter whose store's part is SQL for PostgreSQL. Only a program that uses this module has
// to grant the package `may use Sql`.

pub module

part core/sql_column

must only panic explicitly
must terminate

import sql { Fragment }

import ./core/column { ColumnType }
import ./residual { Store }

// Says which column has each field. T is a type of your own that stands for the table.
pub type Table<T> { columns: Map<Text, Column<T>> }

pub data RepeatedField { field: Text }

RepeatedField is Shown {
  fn text(self) -> Text { "the table's description gives the field {@field} twice" }
}

pub fn Table.new(take fields: List<(Text, Column<T>)>) -> Table<T> fails RepeatedField {
  var columns = Map<Text, Column<T>>()
  for (field, column) in take fields {
    if columns.has(field) { fail RepeatedField { field } }
    columns[field] = column
  }

  Table { columns }
}

// The store that has this table's fields, and can do everything.
pub fn Table.store(self) -> Store { Store { fields: @columns.keys() } }
