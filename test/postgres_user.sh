#!/bin/sh
# Builds the README's example for PostgreSQL as a program of its own, and runs it on a real database.
# There `stet test` also tries each of the package's SQL literals against the program's schema, which
# it doesn't do in this project.
set -eu

package=$PWD
folder=$(mktemp -d)
trap 'rm -rf "$folder"' EXIT

stet new "$folder/app" tool empty
cd "$folder/app"
rm -f src/main.tests
stet add "$package" local/residual
stet add sql
sed -i 's|^package local/residual .*|&\n  may use Sql|' package.stet
grep -q 'nobody may use db.unchecked' package.stet

awk '/^## PostgreSQL/ { section = 1 } section && /^```$/ { exit } code; section && /^```stet/ { code = 1 }' \
  "$package/README.md" > src/main.stet

cat > src/main.tests <<'END'
import fake_net
import net { Net }
import server/test_db

with fake_net.Network = test_db.network(),
  Net = fake_net.FakeNet {},
  test_db.TestDb = test_db.new(Library.steps)

test "the example finds a user's own, team's and shared documents, apart from one on hold" {
  user: Facts = Map.of_pairs([
    ("user.id", :number(7)),
    ("user.clearance", :number(2)),
    ("user.teams", :list([:text("web"), :text("ops")])),
  ])

  test_db.connect(connection => with db.Pool = db.new_pool(), Db = connection {
    _ = db.execute("""
      insert into document values
        (1, 'Own', 7, 5, null, null), (2, 'Held', 7, 0, 'web', null),
        (3, 'Team', 3, null, 'web', null), (4, 'Shared', 3, 2, null, array[7]),
        (5, 'Secret', 3, 3, 'ops', array[7]), (6, 'Other', null, 0, null, null)
      """)
    expect readable_titles(user, 0, Set.of([2])) == ["Own", "Team", "Shared"]
    expect readable_titles(user, 1, Set()) == ["Held", "Team", "Shared"]
  })
}
END

stet test

# Two tables at once: one with every type of column, whose rows come from server/tables, and one that
# lacks all types but one.
cat > src/main.stet <<'END'
import local/residual { Facts, Rule, RuleSet, parse }
import local/residual/postgres { Table }
import server/db { Db }
import server/tables

type Library {}

Library is db.Schema {
  steps = [
    db.step(
      "create_tables",
      """
        create table switch (is_on boolean);
        create table sample (
          id bigint primary key,
          a smallint, b integer, c bigint, d boolean, e text, f varchar(9), g uuid,
          h smallint[], i integer[], j bigint[], k boolean[], l text[], m varchar(9)[], n uuid[]);
        insert into switch values (true), (null);
        insert into sample (id, a, b, c, e) values (1, 4, 4, 4, 'x'), (2, 5, 5, 5, 'x');
        analyze
        """,
    ),
  ]
}

type Switches {}
type Samples {}

Samples is tables.Shared { name = "sample" }

fn counts(switch_rules: RuleSet<Bool>, sample_rules: RuleSet<Bool>) -> List<Int> {
  switches = Table<Switches>.new([("on", :boolean("is_on"))]).filter_for(switch_rules, true, Facts())
  samples = Table<Samples>.new([
    ("a", :smallint("sample.a")), ("b", :integer("b")), ("c", :bigint("c")), ("d", :boolean("d")),
    ("e", :text("e")), ("f", :varchar("f")), ("g", :uuid("g")),
    ("h", :smallint_array("h")), ("i", :integer_array("i")), ("j", :bigint_array("j")),
    ("k", :boolean_array("k")), ("l", :text_array("l")), ("m", :varchar_array("m")),
    ("n", :uuid_array("n")),
  ]).filter_for(sample_rules, true, Facts())

  db.all<Int>("select count(*) from switch where {switches.sql}")
    + db.all<Int>("select count(*) from {Samples.rows().where("{samples.sql}")}")
}

fn alternating(conditions: [Text]) -> RuleSet<Bool> {
  rules = List.filled_by(conditions.size, n => Rule { when: parse(conditions[n]), outcome: n % 2 == 0 })
  RuleSet { rules, otherwise: false }
}

fn main() {
  var database = db.open_from_settings(db.all_serializable())
  database.migrate<Library>()
  with Db = database { Console.print("{counts(alternating([]), alternating([]))}") }
}
END

sed -i '/^test /,$d' src/main.tests
cat >> src/main.tests <<'END'
test "every form of SQL, and a filter from 1,000 rules, can go beside a table's rows" {
  set_time_limit(120s)
  ids = List.filled_by(200, n => "{n + 5}").join(", ")
  forms = `c in [` + ids + `] or e < "a" or e == g or a < b or a == e or a in h or h == [1]`
    + ` or h contains null or l contains "x" or d == true or not (b < 5)`
  many = List.filled_by(1_000, n => "a == {n} and b <= c and (e != \"t{n}\" or j contains {n})")
  test_db.connect(connection => with db.Pool = db.new_pool(), Db = connection {
    expect counts(alternating(["on != true"]), alternating([forms])) == [1, 1]
    expect counts(alternating([]), alternating(many)) == [0, 1]
  })
}
END

stet test

# A column of the wrong kind is found before the program runs.
sed -i 's|("e", :text("e"))|("e", :bigint("e"))|' src/main.stet
if stet check --sql > refusal 2>&1; then exit 1; fi
grep -q "doesn't match the schema" refusal
