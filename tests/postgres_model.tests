// Compares the rows that a real PostgreSQL returns with the plain model's, on a table that has two
// columns of every type, and every pairing of their awkward values.
import fake_net
import json
import net { Net }
import random { Rng }
import residual { Condition, Facts, Operand, Operator, Rule, RuleSet, Value }
import residual/postgres { Column, SqlFilter, Table }
import server/db
import server/test_db

import ./database { create_english, zones }
import ./helpers { allowing, pick }
import ./model { Verdict, compared }

// The two sides have different collations, which PostgreSQL refuses to mix.
const create_samples = db.step(
  "samples",
  """
    create collation swedish (provider = icu, locale = 'sv');
    create domain own_bigint as bigint;
    create domain own_text as varchar(40);
    create domain own_time as timestamptz;
    create domain own_integers as integer[];
    create table sample (
      a_smallint smallint, a_integer integer, a_bigint bigint,
      a_boolean boolean, a_uuid uuid, a_timestamptz timestamptz, a_timestamp timestamp,
      a_text text collate english, a_varchar varchar(40) collate english,
      a_smallint_array smallint[], a_integer_array integer[], a_bigint_array bigint[],
      a_boolean_array boolean[], a_uuid_array uuid[],
      a_text_array text[] collate english, a_varchar_array varchar(40)[] collate english,
      b_smallint smallint, b_integer integer, b_bigint bigint,
      b_boolean boolean, b_uuid uuid, b_timestamptz timestamptz, b_timestamp timestamp,
      b_text text collate swedish, b_varchar varchar(40) collate swedish,
      b_smallint_array smallint[], b_integer_array integer[], b_bigint_array bigint[],
      b_boolean_array boolean[], b_uuid_array uuid[],
      b_text_array text[] collate swedish, b_varchar_array varchar(40)[] collate swedish,
      id bigint primary key)
    """,
)

with fake_net.Network = test_db.network(),
  Net = fake_net.FakeNet {},
  test_db.TestDb = test_db.new([create_english, create_samples])

type Samples {}

fn samples() -> Table<Samples> { Table.new(descriptions()) }

fn descriptions() -> List<(Text, Column<Samples>)> {
  [
    ("a_smallint", :smallint("a_smallint")),
    ("a_integer", :integer("a_integer")),
    ("a_bigint", :bigint("a_bigint")),
    ("a_boolean", :boolean("a_boolean")),
    ("a_text", :text("a_text")),
    ("a_varchar", :varchar("a_varchar")),
    ("a_uuid", :uuid("a_uuid")),
    ("a_timestamptz", :timestamptz("a_timestamptz")),
    ("a_timestamp", :timestamp("a_timestamp")),
    ("a_smallint_array", :smallint_array("a_smallint_array")),
    ("a_integer_array", :integer_array("a_integer_array")),
    ("a_bigint_array", :bigint_array("a_bigint_array")),
    ("a_boolean_array", :boolean_array("a_boolean_array")),
    ("a_text_array", :text_array("a_text_array")),
    ("a_varchar_array", :varchar_array("a_varchar_array")),
    ("a_uuid_array", :uuid_array("a_uuid_array")),
    ("b_smallint", :smallint("b_smallint")),
    ("b_integer", :integer("b_integer")),
    ("b_bigint", :bigint("b_bigint")),
    ("b_boolean", :boolean("b_boolean")),
    ("b_text", :text("b_text")),
    ("b_varchar", :varchar("b_varchar")),
    ("b_uuid", :uuid("b_uuid")),
    ("b_timestamptz", :timestamptz("b_timestamptz")),
    ("b_timestamp", :timestamp("b_timestamp")),
    ("b_smallint_array", :smallint_array("b_smallint_array")),
    ("b_integer_array", :integer_array("b_integer_array")),
    ("b_bigint_array", :bigint_array("b_bigint_array")),
    ("b_boolean_array", :boolean_array("b_boolean_array")),
    ("b_text_array", :text_array("b_text_array")),
    ("b_varchar_array", :varchar_array("b_varchar_array")),
    ("b_uuid_array", :uuid_array("b_uuid_array")),
  ]
}

const key = "a0eebc99-9c0b-4ef8-bb6d-6bb9bd380a11"
const low_key = "00000000-0000-0000-0000-000000000000"

// It has whatever has to be escaped in SQL, in an array or in JSON.
const awkward = "x', \"\\\{}\n\u{1}\u{7f} 😀"

// Each time as it's stored, and its value.
const times: List<(Text, Int)> = [
  ("1970-01-01 00:00:01+00", 1),
  ("1970-01-01 00:00:02+00", 2),
  ("1970-01-01 00:00:01.999999+00", 1),
  ("1969-12-31 23:59:59.75+00", -1),
  // New York's clocks show 1:30 at both of these.
  ("2027-11-07 05:30:00.5+00", 1_825_565_400),
  ("2027-11-07 06:30:00+00", 1_825_569_000),
  ("0001-12-31 23:59:59.000001+00 BC", -62_135_596_801),
  ("4714-11-24 00:00:00+00 BC", -210_866_803_200),
  ("294276-12-31 23:59:59+00", 9_224_318_015_999),
  ("294276-12-31 23:59:59.999999+00", 9_224_318_015_999),
  ("-infinity", Int.min_value()),
  ("infinity", Int.max_value()),
]

fn is_time(field: Str) -> Bool { field.contains("timestamp") }

fn numbers(items: [Int]) -> List<Value> { items.map(number => :number(number)) }

fn texts(items: [Str]) -> List<Value> { items.map(text => :text(text)) }

// What a column of this type holds in some row. The first of each kind are alike on purpose.
fn values_of(type_name: Str) -> List<Value> {
  if type_name.strip_suffix("_array") is some(item_type) {
    items = values_of(item_type)
    (first, second) = (items[1], items[2])
    lists: List<List<Value>> = [
      [],
      [:null],
      [:null, :null],
      [first],
      [first, :null],
      [first, second],
      [second, first],
      items,
    ]
    return [Value.null] + lists.map(list => Value.list(list))
  }

  [Value.null] + match type_name {
    "smallint" => numbers([1, 2, 0, -32_768, 32_767])
    "integer" => numbers([1, 2, 10, 32_768, -2_147_483_648, 2_147_483_647])
    "bigint" => numbers([1, 2, 10, 2_147_483_648, Int.min_value(), Int.max_value()])
    "timestamptz" | "timestamp" => numbers(times.map(time => time.1))
    "boolean" => [Value.flag(true), :flag(false)]
    "uuid" => texts([key, low_key, "ffffffff-ffff-ffff-ffff-ffffffffffff"])
    else =>
      texts([key, "1", "", "true", "NULL", "a", "a ", "a\u{1}", "Z", "é", "e\u{301}", awkward])
  }
}

const most_values = 13

// Row n has the n-th pairing of a value on one side with a value on the other.
fn position_in_row(n: Int, field: Str) -> Int {
  if field.starts_with("a") { n / most_values } else { n % most_values }
}

fn rows() -> List<Facts> {
  columns = samples().store().fields.map(field => (field, values_of(field[2..])))
  List.filled_by(most_values * most_values, n => Map.of(columns, ((field, values)) => {
    (field, values[position_in_row(n, field) % values.size])
  }))
}

// Everything that some column holds, and more that none can.
fn operands() -> List<Value> {
  held = samples().store().fields.flat_map(field => values_of(field[2..]))
  unheld = numbers([-32_769, -2_147_483_649, -210_866_803_201, 9_224_318_016_000])
    + numbers([9_224_318_015_998, Int.min_value() + 1, Int.max_value() - 1])
    + texts(["\0", "a\0", "a\0b\0", "{key}\0", key.upper_ascii(), key.replace("-", ""), "\{1}"])
  lists: List<List<Value>> = [
    Set.of(held + unheld).keys(),
    unheld,
    unheld + [Value.null],
    [:number(1), :text("1"), :flag(true)],
    [:list([:number(1)])],
    [:list([:list([])]), :list(unheld), :list([:number(1), :text("1")])],
  ]

  Set.of(held + unheld + lists.map(list => Value.list(list))).keys()
}

fn add_rows(records: [Facts]) {
  for id, record in records {
    members = record.map((field, value) => {
      is_stored_as_is = value is :null or not is_time(field)
      stored = if is_stored_as_is { value } else { :text(times[position_in_row(id, field) - 1].0) }
      "{json.quote(field)}: {stored}"
    })

    object = "\{\"id\": {id}, {members.join(", ")}}"
    _ = db.execute(
      "insert into sample select * from jsonb_populate_record(null::sample, {object}::jsonb)"
    )
  }
}

fn ids_of(filter: SqlFilter<Samples>, zone: Text) -> List<Int> {
  db.snapshot(tx => {
    _ = tx.all<Text>("select set_config('timezone', {zone}, true)")
    tx.all<Int>("select id from sample where {filter.sql} order by id")
  })
}

fn ids_where(records: [Facts], is_wanted: fn(Facts) -> Bool) -> List<Int> {
  List.filled_by(records.size, id => id).filter(id => is_wanted(records[id]))
}

// Tries every operator, negated and not, between each of the fields and each of the operands.
fn check_comparisons(
  fields: [Text],
  others: [Operand],
  records: [Facts],
  zone: Text = "UTC",
  table: Table<Samples> = samples(),
) {
  test_db.connect(connection => with db.Pool = db.new_pool(), db.Db = connection {
    add_rows(records)
    for field in fields {
      for other in others {
        for operator in Operator.all {
          plain = compared(:field(field), operator, other)
          for when in [plain, :negated(plain)] {
            found = ids_of(table.filter_for(allowing(when), "allow", Facts()), zone)
            expected = ids_where(records, record => model.is_met(when, Facts(), record))
            expect ("{when}", found) == ("{when}", expected)
          }
        }
      }
    }
  })
}

test "every comparison of a column with a value finds the model's rows" {
  set_time_limit(300s)
  fields = samples().store().fields.filter(field => field.starts_with("b"))
  check_comparisons(fields, operands().map(value => :value(value)), rows()[..most_values])
}

test "every comparison of two columns finds the model's rows" {
  set_time_limit(300s)
  fields = samples().store().fields
  check_comparisons(
    fields.filter(field => field.starts_with("a")),
    fields.map(field => :field(field)),
    rows(),
  )
}

test "every comparison of a time with a value finds the model's rows in other zones" {
  set_time_limit(300s)
  values: List<Operand> = operands().map(value => :value(value))
  check_comparisons(
    ["b_timestamptz", "b_timestamp"],
    values,
    rows()[..most_values],
    each(zones[1..]),
  )
}

test "every comparison of a time with a column finds the model's rows in other zones" {
  set_time_limit(300s)
  columns: List<Operand> = samples().store().fields.map(field => :field(field))
  check_comparisons(["a_timestamptz", "a_timestamp"], columns, rows(), each(zones[1..]))
}

// These are the ones that come with PostgreSQL, and have operators or casts of their own.
fn add_extensions() {
  test_db.connect(connection => with db.Pool = db.new_pool(), db.Db = connection {
    _ = db.execute("create extension btree_gist")
    _ = db.execute("create extension citext")
    _ = db.execute("create extension cube")
    _ = db.execute("create extension hstore")
    _ = db.execute("create extension intarray")
    _ = db.execute("create extension isn")
    _ = db.execute("create extension ltree")
    _ = db.execute("create extension pg_trgm")
    _ = db.execute("create extension seg")
  })
}

test "no extension changes the rows that a comparison finds" {
  set_time_limit(300s)
  add_extensions()
  var described = Map.of_pairs(descriptions().filter(entry => entry.0.starts_with("b")))
  described["b_smallint_array"] = :smallint_array_with_intarray("b_smallint_array")
  described["b_integer_array"] = :integer_array_with_intarray("b_integer_array")
  table = Table.new(described.map((field, column) => (field, column)))
  fields = table.store().fields
  columns: List<Operand> = fields.map(field => :field(field))
  values: List<Operand> = operands().map(value => :value(value))
  check_comparisons(fields, columns + values, rows()[..most_values], table: table)
}

// test/column_types.sh shows that the check against the schema accepts no other mistakes.
test "a description that's not exact, but is accepted, finds the model's rows" {
  set_time_limit(300s)
  loose = Table<Samples>.new([
    ("a_smallint", :integer("a_smallint")),
    ("b_smallint", :bigint("b_smallint")),
    ("b_integer", :bigint("b_integer")),
    ("b_bigint", :bigint("b_bigint::own_bigint")),
    ("a_text", :text("a_text::own_text")),
    ("b_text", :varchar("b_text")),
    ("b_varchar", :text("b_varchar")),
    ("a_timestamptz", :timestamp("a_timestamptz::own_time")),
    ("b_timestamptz", :timestamp("b_timestamptz")),
    ("b_timestamp", :timestamptz("b_timestamp")),
    ("b_integer_array", :integer_array("b_integer_array::own_integers")),
  ])

  fields = loose.store().fields
  columns: List<Operand> = fields.map(field => :field(field))
  values: List<Operand> = operands().map(value => :value(value))
  check_comparisons(fields, columns + values, rows(), "Asia/Tokyo", loose)
}

fn drawn_condition(edit rng: Rng, fields: [Text], depth: Int) -> Condition {
  if depth == 0 or rng.below(3) == 0 {
    field = pick(edit rng, fields)
    other: Operand = match rng.below(4) {
      0 => :field(pick(edit rng, fields))
      1 => :value(pick(edit rng, values_of("{field[2..].trim_suffix("_array")}_array")))
      else => :value(pick(edit rng, values_of(field[2..].trim_suffix("_array"))))
    }

    operator = pick(edit rng, Operator.all)
    if rng.below(4) == 0 { return compared(other, operator, :field(field)) }
    return compared(:field(field), operator, other)
  }

  parts = List.filled_by(2 + rng.below(3), _ => drawn_condition(edit rng, fields, depth - 1))
  group: Condition = if rng.below(2) == 0 { :all_of(parts) } else { :any_of(parts) }
  if rng.below(3) == 0 { :negated(group) } else { group }
}

// One field is a known fact, and another is no column.
test "drawn rules find the model's rows, once the part afterward is checked" (seed: u64) {
  set_time_limit(300s)
  var rng = random.new(seed)
  table = samples()
  known: Facts = Map.of_pairs([("k_integer", :number(2))])
  var records = rows()
  test_db.connect(connection => with db.Pool = db.new_pool(), db.Db = connection {
    add_rows(records)
    for edit record in records { record["x_integer"] = :number(rng.below(3)) }

    for _ in 0..10 {
      fields =
        List.filled_by(5, _ => pick(edit rng, table.store().fields)) + ["k_integer", "x_integer"]
      rules = RuleSet {
        rules: List.filled_by(rng.below(6), _ => Rule {
          when: drawn_condition(edit rng, fields, 2),
          outcome: pick(edit rng, Verdict.all),
        }),
        otherwise: pick(edit rng, Verdict.all),
      }

      filter = table.filter_for(rules, :allow, known)
      found = ids_of(filter, pick(edit rng, zones))
      expect found == ids_where(records, record => model.is_met(filter.in_store, Facts(), record))
      expect found.filter(id => filter.afterward.holds(records[id]))
        == ids_where(records, record => model.outcome(rules, known, record) == :allow)
    }
  })
}
