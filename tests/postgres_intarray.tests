// Filters that are run in a database with the extension `intarray`, which has an `@>` of its own.
import fake_net
import net { Net }
import residual { Facts, parse }
import residual/postgres { Table }
import server/db
import server/test_db

import ./database { connect_and_find }
import ./helpers { allowing }

const create_documents = db.step(
  "documents",
  """
    create extension intarray;
    create table document (id bigint primary key, ii integer[], ss smallint[]);
    insert into document select n, array[n] from generate_series(1, 100000) n;
    update document set ii = array[5, null] where id = 5;
    update document set ss = ii where id <= 10;
    create index on document using gin (ii);
    create index on document using gin (ss);
    create index on document using gin ((ii::bigint[]));
    analyze document
    """,
)

with fake_net.Network = test_db.network(),
  Net = fake_net.FakeNet {},
  test_db.TestDb = test_db.new([create_documents])

type Documents {}

fn allowed(table: Table<Documents>, condition: Str) -> (List<Int>, Bool) {
  connect_and_find(table.filter_for(allowing(parse(condition)), "allow", Facts()))
}

test "an array's item is found by a plain GIN index, even beside a null" {
  set_time_limit(120s)
  table = Table<Documents>.new([
    ("ii", :integer_array_with_intarray("ii")),
    ("ss", :smallint_array_with_intarray("ss")),
  ])
  expect allowed(table, "ii contains 7") == ([7], false)
  expect allowed(table, "ii contains 5") == ([5], false)
  expect allowed(table, "ss contains 5") == ([5], false)
  expect allowed(table, "ii contains null").0 == [5]
  expect allowed(table, "not (ii contains 7)").0
    == List.filled_by(100_000, n => n + 1).filter(id => id != 7)
}

test "an array that's read as bigints gives the same rows, by an index on that expression" {
  set_time_limit(120s)
  table = Table<Documents>.new([
    ("ii", :bigint_array("ii::bigint[]")),
    ("ss", :bigint_array("ss::bigint[]")),
  ])
  expect allowed(table, "ii contains 7") == ([7], false)
  expect allowed(table, "ii contains 5 and ii contains null and ss contains 5").0 == [5]
}
