#!/bin/sh
# Builds a user's program that reaches every form of SQL, and runs it on a real database. There
# `stet test` also tries each of the package's SQL literals against the program's schema, which it
# doesn't do in this project.
set -eu

. test/new_app.sh
add_database

# Two tables at once: one with every type of column, whose rows come from server/tables, and one that
# lacks all types but one.
cat > src/main.stet <<'END'
import local/residual { Facts, Rule, RuleSet, parse }
import local/residual/postgres { Table }
import server/db { Db }
import server/tables

type Library {}

Library is db.Schema {
  steps = [
    db.step(
      "create_tables",
      """
        create table switch (is_on boolean);
        create table sample (
          id bigint primary key,
          a smallint, b integer, c bigint, d boolean, e text, f varchar(9), g uuid,
          h smallint[], i integer[], j bigint[], k boolean[], l text[], m varchar(9)[], n uuid[],
          o timestamptz, p timestamp);
        insert into switch values (true), (null);
        insert into sample (id, a, b, c, e) values (1, 4, 4, 4, 'x'), (2, 5, 5, 5, 'x');
        analyze
        """,
    ),
  ]
}

type Switches {}
type Samples {}

Samples is tables.Shared { name = "sample" }

fn counts(switch_rules: RuleSet<Bool>, sample_rules: RuleSet<Bool>) -> List<Int> {
  switches = Table<Switches>.new([("on", :boolean("is_on"))]).filter_for(switch_rules, true, Facts())
  samples = Table<Samples>.new([
    ("a", :smallint("sample.a")), ("b", :integer("b")), ("c", :bigint("c")), ("d", :boolean("d")),
    ("e", :text("e")), ("f", :varchar("f")), ("g", :uuid("g")),
    ("h", :smallint_array("h")), ("i", :integer_array("i")), ("j", :bigint_array("j")),
    ("k", :boolean_array("k")), ("l", :text_array("l")), ("m", :varchar_array("m")),
    ("n", :uuid_array("n")), ("o", :timestamptz("o")), ("p", :timestamp("sample.p")),
  ]).filter_for(sample_rules, true, Facts())

  db.all<Int>("select count(*) from switch where {switches.sql}")
    + db.all<Int>("select count(*) from {Samples.rows().where("{samples.sql}")}")
}

fn alternating(conditions: [Text]) -> RuleSet<Bool> {
  rules = List.filled_by(conditions.size, n => Rule { when: parse(conditions[n]), outcome: n % 2 == 0 })
  RuleSet { rules, otherwise: false }
}

fn main() {
  var database = db.open_from_settings(db.all_serializable())
  database.migrate<Library>()
  with Db = database { Console.print("{counts(alternating([]), alternating([]))}") }
}
END

write_tests Library <<'END'
test "every form of SQL, and a filter from 1,000 rules, can go beside a table's rows" {
  set_time_limit(120s)
  ids = List.filled_by(200, n => "{n + 5}").join(", ")
  forms = `c in [` + ids + `] or e < "a" or e == g or a < b or a == e or a in h or h == [1]`
    + ` or h contains null or l contains "x" or d == true or not (b < 5)`
    + ` or o > 5 or p == 5 or p in [1, 2] or o < p or o >= c or p in j or o == e`
  many = List.filled_by(1_000, n => "a == {n} and b <= c and (e != \"t{n}\" or j contains {n})")
  test_db.connect(connection => with db.Pool = db.new_pool(), Db = connection {
    expect counts(alternating(["on != true"]), alternating([forms])) == [1, 1]
    expect counts(alternating([]), alternating(many)) == [0, 1]
  })
}
END

stet test

# A column of the wrong type is found before the program runs, even if it's nearly right.
sed 's|p timestamp)|p timestamp, q date)|' src/main.stet > right
for wrong in bigint:e timestamp:e integer:c smallint:c timestamptz:q timestamp:q; do
  sed "s|:text(\"e\")|:${wrong%:*}(\"sample.${wrong#*:}\")|" right > src/main.stet
  if stet check --sql > refusal 2>&1; then echo "$wrong was accepted"; exit 1; fi
  grep -q "doesn't match the schema" refusal
done

# With `intarray`, an array that's read as bigints can still go beside a table's rows.
sed -e 's|create table switch|create extension intarray; &|' \
  -e 's|:[a-z]*_array("\([hi]\)")|:bigint_array("\1::bigint[]")|g' right > src/main.stet
stet check --sql
