// Filters that are run on a small table of documents, in a real PostgreSQL.
import fake_net
import net { Net }
import residual { Facts, Rule, RuleSet, parse }
import residual/postgres { SqlFilter, Table }
import server/db
import server/test_db

import ./database { create_english }
import ./helpers { allowing }

const create_documents = db.step(
  "documents",
  """
    create table document (
      id bigint primary key, owner_id bigint, level smallint, team text collate english,
      public boolean, shared_with bigint[], key uuid);
    insert into document values
      (1, 7, 5, 'web', false, array[]::bigint[], 'a0eebc99-9c0b-4ef8-bb6d-6bb9bd380a11'),
      (2, null, null, 'web', null, null, null),
      (3, 3, 2, 'Zoo', true, array[7, null], null),
      (4, 3, 3, 'ops', true, array[3], null),
      (5, null, 1, null, false, array[null]::bigint[], null),
      (6, 9, 0, 'x'' or ''1''=''1', false, array[]::bigint[], null);
    analyze document
    """,
)

with fake_net.Network = test_db.network(),
  Net = fake_net.FakeNet {},
  test_db.TestDb = test_db.new([create_english, create_documents])

type Documents {}

fn documents() -> Table<Documents> {
  Table.new([
    ("owner", :bigint("d.owner_id")),
    ("level", :smallint("level")),
    ("team", :text("team")),
    ("public", :boolean("public")),
    ("shared_with", :bigint_array("shared_with")),
    ("key", :uuid("key")),
  ])
}

fn ids_of(filter: SqlFilter<Documents>, after: Int = 0) -> List<Int> {
  test_db.connect(connection => with db.Pool = db.new_pool(), db.Db = connection {
    db.all<Int>("select id from document d where id > {after} and {filter.sql} order by id")
  })
}

fn allowed(condition: Str, known: Facts = Facts()) -> List<Int> {
  filter = documents().filter_for(allowing(parse(condition)), "allow", known)
  expect filter.afterward == :constant(true)
  ids_of(filter)
}

fn access_rules() -> RuleSet<Text> {
  RuleSet {
    rules: [
      Rule { when: parse("owner == user.id"), outcome: "allow" },
      Rule { when: parse("level > user.clearance"), outcome: "deny" },
      Rule { when: parse("team in user.teams or shared_with contains user.id"), outcome: "allow" },
    ],
    otherwise: "deny",
  }
}

const user: Facts = Map.of_pairs([
  ("user.id", :number(7)),
  ("user.clearance", :number(2)),
  ("user.teams", :list([:text("web"), :text("ops")])),
])

test "the database finds the rows of each outcome, beside the user's own condition" {
  allow = documents().filter_for(access_rules(), "allow", user)
  deny = documents().filter_for(access_rules(), "deny", user)
  expect ids_of(allow) == [1, 2, 3]
  expect ids_of(deny) == [4, 5, 6]
  expect (allow.afterward, deny.afterward) == (:constant(true), :constant(true))
  expect ids_of(allow, after: 1) == [2, 3]
}

test "a field that's no column is checked afterward" {
  var rules = access_rules()
  rules.rules.insert(0, Rule { when: parse("on_hold == true"), outcome: "deny" })
  filter = documents().filter_for(rules, "allow", user)
  expect ids_of(filter) == [1, 2, 3]
  expect "{filter.afterward}" == "on_hold != true"
}

test "null equals null, and a negation holds wherever its comparison doesn't" {
  expect allowed("owner == level") == [2, 4]
  expect allowed("owner != level") == [1, 3, 5, 6]
  expect allowed("team == owner") == [5]
  expect allowed("owner in shared_with") == [4, 5]
  expect allowed("shared_with == []") == [1, 6]
  expect allowed("shared_with contains null") == [3, 5]
  expect allowed("public != true") == [1, 2, 5, 6]
}

test "texts are compared by their bytes" {
  expect allowed(`team < "a"`) == [3]
  expect allowed(`team == "web\u0000"`) == []
  expect allowed(`team < "web\u0000"`) == [1, 2, 3, 4]
}

test "a fact is sent apart from the SQL" {
  team = "x' or '1'='1"
  known: Facts = Map.of_pairs([("user.team", :text(team))])
  filter = documents().filter_for(allowing(parse("team == user.team")), "allow", known)
  expect ids_of(filter) == [6]
  expect filter.sql.untyped.with_placeholders() == "(team = $1)"
  expect filter.sql.untyped.values() == [:text(team)]
}

test "a value that a column could never hold is still compared" {
  expect allowed(`level == "2"`) == []
  expect allowed("public > false") == []
  expect allowed(`level != "2"`) == [1, 2, 3, 4, 5, 6]
  expect allowed(`key != "nobody"`) == [1, 2, 3, 4, 5, 6]
  expect allowed(`level in [2, "3", null]`) == [2, 3]
  expect allowed("level < 9223372036854775807") == [1, 3, 4, 5, 6]
  expect allowed(`key == "a0eebc99-9c0b-4ef8-bb6d-6bb9bd380a11"`) == [1]
  expect allowed(`key == "A0EEBC99-9C0B-4EF8-BB6D-6BB9BD380A11"`) == []
}

test "a list may have 200,000 items" {
  set_time_limit(120s)
  known: Facts = Map.of_pairs([("ids", :list(List.filled_by(200_000, n => :number(n + 4))))])
  expect allowed("owner in ids", known) == [1, 6]
  expect allowed("owner not in ids", known) == [2, 3, 4, 5]
}

test "a condition may be settled before it reaches the database" {
  expect allowed("true") == [1, 2, 3, 4, 5, 6]
  expect allowed("false") == []
  expect allowed("owner == 7", Map.of_pairs([("owner", :number(7))])) == [1, 2, 3, 4, 5, 6]
}
