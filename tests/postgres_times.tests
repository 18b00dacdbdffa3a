// Filters that are run on a small table with time columns, in a real PostgreSQL.
import fake_net
import net { Net }
import residual { Facts, Rule, RuleSet, parse }
import residual/postgres { Table }
import server/db
import server/test_db

import ./database { zones }
import ./helpers { allowing }

const create_documents = db.step(
  "documents",
  """
    create table document (
      id bigint primary key, created_at timestamptz, expires timestamp, synced bigint);
    insert into document values
      (1, '2027-01-15 08:00:00+00', '2027-01-16 08:00:00', 1800000000),
      (2, '2027-01-15 08:00:00+01', '2027-01-15 08:00:00', 1800000000),
      (3, '2026-01-15 08:00:00+00', null, null),
      (4, null, null, 5),
      (5, '1970-01-01 00:00:00+00', '1970-01-01 00:00:00', 0);
    analyze document
    """,
)

with fake_net.Network = test_db.network(),
  Net = fake_net.FakeNet {},
  test_db.TestDb = test_db.new([create_documents])

type Documents {}

fn documents() -> Table<Documents> {
  Table.new([
    ("created", :timestamptz("d.created_at")),
    ("expires", :timestamp("expires")),
    ("synced", :bigint("synced")),
  ])
}

const known: Facts = Map.of_pairs([("now", :number(1_800_000_000))])

// Also checks that every zone gives the same rows, and that nothing is left afterward.
fn ids_of(rules: RuleSet<Text>, outcome: Text) -> List<Int> {
  filter = documents().filter_for(rules, outcome, known)
  expect filter.afterward == :constant(true)
  found = test_db.connect(connection => with db.Pool = db.new_pool(), db.Db = connection {
    zones.map(zone => db.snapshot(tx => {
      expect tx.all<Text>("select set_config('timezone', {zone}, true)") == [zone]
      tx.all<Int>("select id from document d where {filter.sql} order by id")
    }))
  })

  for ids in found { expect ids == found[0] }
  found[0]
}

fn allowed(condition: Str) -> List<Int> { ids_of(allowing(parse(condition)), "allow") }

test "the database finds the rows of each outcome, for rules about times" {
  rules = RuleSet<Text> {
    rules: [
      Rule { when: parse("expires <= now"), outcome: "deny" },
      Rule { when: parse("created <= now"), outcome: "allow" },
    ],
    otherwise: "deny",
  }

  expect ids_of(rules, "allow") == [1, 3]
  expect ids_of(rules, "deny") == [2, 4, 5]
}

test "a time is ordered against a number" {
  expect allowed("expires > now") == [1]
  expect allowed("not (expires > now)") == [2, 3, 4, 5]
  expect allowed("created >= 1799996400 and created < now") == [2]
}

test "a time equals its number, or null" {
  expect allowed("created == now") == [1]
  expect allowed("created != now") == [2, 3, 4, 5]
  expect allowed("expires == null") == [3, 4]
  expect allowed("created in [0, 1768464000, null]") == [3, 4, 5]
}

test "a time is compared with another column" {
  expect allowed("created < expires") == [1, 2]
  expect allowed("created == expires") == [4, 5]
  expect allowed("created < synced") == [2]
  expect allowed("expires == synced") == [2, 3, 5]
}

test "a time is no text" {
  expect allowed(`created > "2026-01-01"`) == []
  expect allowed(`created != "2027-01-15 08:00:00+00"`) == [1, 2, 3, 4, 5]
}
