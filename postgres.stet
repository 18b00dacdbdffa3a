// Makes a filter whose store's part is SQL for PostgreSQL. Only a program that uses this module has
// to grant the package `may use Sql`.

pub module

part core/sql_column, core/sql_planning, core/sql_time, core/sql_writing

must only panic explicitly
must terminate

import sql { Fragment }

import ./core/bulk { Bulk, check_values_sent }
import ./core/column { Check, ColumnType, first_second, infinity, minus_infinity }
import ./core/fold { agrees }
import ./core/rules { default_effort }
import ./residual { Comparison, Condition, Facts, Filter, Operator, RuleSet, Store, Value }

// Says which column has each field. T is a type of your own that stands for the table.
pub type Table<T> { columns: Map<Text, Column<T>> }

pub data RepeatedField { field: Text }

RepeatedField is Shown {
  fn text(self) -> Text { "the table's description gives the field {@field} twice" }
}

pub fn Table.new(take fields: List<(Text, Column<T>)>) -> Table<T> fails RepeatedField {
  spec given = old fields

  claim succeeds == every at in 0..given.size {
    every before in 0..at { given[before].0 != given[at].0 }
  }

  claim if succeeds {
    every field: Text {
      result.has_column(field) == any entry in given { entry.0 == field }
    }
  }

  claim terminates
  claim never panics

  var columns = Map<Text, Column<T>>()
  for (field, column) in take fields {
    if columns.has(field) { fail RepeatedField { field } }
    columns[field] = column
  }

  Table { columns }
}

pub spec fn Table.has_column(self, field: Text) -> Bool { @columns.has(field) }

// The store that has this table's fields, and can do everything.
pub fn Table.store(self) -> Store { Store { fields: @columns.keys() } }

// A condition on the rows of the table T, which goes in a statement as any fragment does.
pub type SqlCondition<T> = Fragment<ConditionOn<T>>
pub type ConditionOn<T> {}

pub type TooLarge = bulk.TooLarge

// A row qualifies if it meets `sql` and then `afterward`. `in_store` is the condition that `sql`
// stands for, to print or to keep.
pub data SqlFilter<T> { sql: SqlCondition<T>, in_store: Condition, afterward: Condition }

// Returns the filter that the rules give for this table's store, with the store's part as SQL.
pub fn Table.filter_for<T, Outcome: Owned + Copy + Equal>(
  self,
  rules: RuleSet<Outcome>,
  wanted: Outcome,
  known: Facts,
  effort: Size = default_effort,
) -> SqlFilter<T> fails TooLarge {
  claim if succeeds {
    Filter { in_store: result.in_store, afterward: result.afterward }
      == rules.filter_for(wanted, known, @store(), effort)
  }

  claim every record: Facts {
    if succeeds and agrees(record, known) {
      (result.in_store.is_true(record) and result.afterward.is_true(record))
        == (rules.outcome_for(record) == wanted)
    }
  }

  spec has_every_column = every field: Text {
    if rules.mentions(field) { known.has(field) or @has_column(field) }
  }

  claim if succeeds and has_every_column { result.afterward == :constant(true) }
  claim terminates
  claim never panics except ["deep recursion", "deep values"]

  filter = rules.filter_for(wanted, known, @store(), effort)
  prove if has_every_column {
    @store().understands(rules.condition_for(wanted, known, effort))
  } by {
    understands_its_own_fields(@store(), rules.condition_for(wanted, known, effort))
  }

  @reach_type_tests()
  measured = Bulk.of(filter.in_store)
  written = @sql_of(filter.in_store)
  check_values_sent(written.untyped.values().size)
  SqlFilter {
    sql: for_statement(written, measured.longest_list),
    in_store: filter.in_store,
    afterward: filter.afterward,
  }
}

proof fn understands_its_own_fields(store: Store, condition: Condition) {
  require store.can_compare_fields, store.can_negate, store.can_or
  require every operator: Operator { store.operators.has(operator) }
  require condition.is_normal()
  require every field: Text {
    if condition.mentions(field) { store.fields.has(field) }
  }

  claim store.understands(condition)
}

// As in residual.stet, this makes the prover build the generic method when it proves this file by
// itself.
// allow(unread): it's only here for the prover.
fn call_generic_method(table: Table<Int>, rules: RuleSet<Int>, known: Facts) {
  _ = table.filter_for(rules, 0, known)
}
