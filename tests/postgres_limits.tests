// The largest conditions that are allowed run in a real PostgreSQL, and larger ones are `TooLarge`.
import fake_net
import net { Net }
import residual { Condition, Facts, parse }
import residual/postgres { Column, SqlFilter, Table }
import server/db
import server/test_db

import ./helpers { allowing }
import ./model { compared }

const create_documents = db.step(
  "documents",
  """
    create table document (id bigint primary key, level smallint, expires timestamp);
    insert into document values
      (1, 5, '2027-01-16 08:00:00'),
      (2, null, '2027-01-15 08:00:00'),
      (3, 2, null),
      (4, 3, null),
      (5, 1, '1970-01-01 00:00:00'),
      (6, 0, null);
    analyze document
    """,
)

const create_samples = db.step(
  "samples",
  """
    create table sample (id bigint primary key, t timestamp, s smallint);
    insert into sample values (1, '1970-01-01 00:00:02.5', null), (2, '1970-01-01 00:00:03', 7);
    analyze sample
    """,
)

with fake_net.Network = test_db.network(),
  Net = fake_net.FakeNet {},
  test_db.TestDb = test_db.new([create_documents, create_samples])

type Documents {}

fn filter_of(when: Condition, table: Table<Documents>) -> SqlFilter<Documents> {
  table.filter_for(allowing(when), "allow", Facts(), effort: 0)
}

fn ids_of(filter: SqlFilter<Documents>) -> List<Int> {
  test_db.connect(connection => with db.Pool = db.new_pool(), db.Db = connection {
    db.all<Int>("select id from document where {filter.sql} order by id")
  })
}

// The fields `f0`, `f1` and so on all have this column. With a field of its own, no comparison can
// be merged with another.
fn many_fields(count: Size, column: Column<Documents>) -> Table<Documents> {
  Table.new(List.filled_by(count, n => ("f{n}", copy column)))
}

fn is_level(n: Int, level: Int) -> Condition {
  compared(:field("f{n}"), :equal, :value(:number(level)))
}

fn wide_levels(count: Size) -> SqlFilter<Documents> {
  choices = List.filled_by(count, n => is_level(n, 3 + n % 1_000))
  filter_of(:any_of(choices), many_fields(count, :smallint("level")))
}

test "the most comparisons that are allowed run, and one more is refused" {
  set_time_limit(300s)
  expect ids_of(wide_levels(65_000)) == [1, 4]
  expect wide_levels(65_001) fails :comparisons
}

fn wide_times(count: Size, test: Str) -> SqlFilter<Documents> {
  choices = List.filled_by(count, n => parse("f{n} {test}"))
  filter_of(:any_of(choices), many_fields(count, :timestamp("expires")))
}

// A time's equality and its list each need a lower and an upper bound.
test "equality counts as two comparisons and a list as three, and the most that are allowed run" {
  set_time_limit(300s)
  (most, test) = each((65_000, "<= 0"), (32_500, "== 0"), (21_666, "in [0, 5]"))
  expect ids_of(wide_times(most, test)) == [5]
  expect wide_times(most + 1, test) fails :comparisons
}

// Only the innermost comparison decides a row that has a level.
fn deep(depth: Size) -> SqlFilter<Documents> {
  var when = is_level(depth, 2)
  for n in 0..depth {
    other = is_level(n, 100)
    when = if n % 2 == 0 { :any_of([other, when]) } else { :all_of([:negated(other), when]) }
  }

  filter_of(when, many_fields(depth + 1, :smallint("level")))
}

test "the deepest nesting that's allowed runs, and one level more is refused" {
  set_time_limit(300s)
  expect ids_of(deep(2_000)) == [3]
  expect deep(2_001) fails :levels
}

type Samples {}

// The rows that meet an "or" of 30,000 comparisons of `t`, which send two values each, and then
// `count` comparisons of `s`.
fn after_times(count: Size, choice: fn(Int) -> Text) -> List<Int> {
  choices = List.filled_by(30_000, n => "t == {2 * n}") + List.filled_by(count, n => choice(n))
  samples = Table<Samples>.new([("t", :timestamp("t")), ("s", :smallint("s"))])
  filter = samples.filter_for(allowing(parse(choices.join(" or "))), "allow", Facts())
  test_db.connect(connection => with db.Pool = db.new_pool(), db.Db = connection {
    db.all<Int>("select id from sample where {filter.sql} order by id")
  })
}

test "one value too many is refused, though there are far fewer comparisons" {
  set_time_limit(300s)
  expect after_times(5_000, n => "s == {n}") == [1, 2]
  expect after_times(5_001, n => "s == {n}") fails :comparisons
}

// A smallint is never a text, so these comparisons of `s` send nothing.
test "one comparison too many is refused, though fewer values are sent" {
  set_time_limit(300s)
  expect after_times(35_000, n => "s == \"t{n}\"") == [1]
  expect after_times(35_001, n => "s == \"t{n}\"") fails :comparisons
}
