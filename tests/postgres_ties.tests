// Filters that tie a column with an index to one without, and bound both.
import fake_net
import net { Net }
import residual { Facts, Rule, RuleSet, parse }
import residual/postgres { Table }
import server/db
import server/test_db

import ./database { connect_and_find }
import ./helpers { allowing }

const create_documents = db.step(
  "documents",
  """
    create table document (
      id bigint primary key, created timestamptz, expires timestamp, indexed bigint, plain bigint);
    insert into document
      select n, to_timestamp(1800000004 - n), to_timestamp(1800000005 - n) at time zone 'UTC', n, n
      from generate_series(1, 100000) n;
    create index on document (expires);
    create index on document (indexed);
    analyze document
    """,
)

with fake_net.Network = test_db.network(),
  Net = fake_net.FakeNet {},
  test_db.TestDb = test_db.new([create_documents])

type Documents {}

const known: Facts = Map.of_pairs([("now", :number(1_800_000_000))])

fn in_every_order(a: Str, b: Str, c: Str) -> List<Text> {
  [[a, b, c], [a, c, b], [b, a, c], [b, c, a], [c, a, b], [c, b, a]].map(
    parts => parts.join(" and ")
  )
}

test "a bound on a time reaches its index, though it follows from a bound on another column" {
  set_time_limit(120s)
  table =
    Table<Documents>.new([("created", :timestamptz("created")), ("expires", :timestamp("expires"))])
  for condition in in_every_order("expires > now", "expires > created", "created > now") {
    filter = table.filter_for(allowing(parse(condition)), "allow", known)
    expect (condition, connect_and_find(filter)) == (condition, ([1, 2, 3], false))
  }

  rules = RuleSet<Text> {
    rules: [
      Rule { when: parse("not (expires > now)"), outcome: "deny" },
      Rule { when: parse("not (expires > created)"), outcome: "deny" },
      Rule { when: parse("created > now"), outcome: "allow" },
    ],
    otherwise: "deny",
  }

  expect connect_and_find(table.filter_for(rules, "allow", known)) == ([1, 2, 3], false)
}

test "a list for each of two equal columns reaches whichever has the index" {
  set_time_limit(120s)
  for (with_index, without) in [("a", "b"), ("b", "a")] {
    table = Table<Documents>.new([(with_index, :bigint("indexed")), (without, :bigint("plain"))])
    for condition in in_every_order("a in [7, 8]", "a == b", "b in [7, 8]") {
      filter = table.filter_for(allowing(parse(condition)), "allow", known)
      expect (condition, connect_and_find(filter)) == (condition, ([7, 8], false))
    }
  }
}
