// Filters that are run on a table of 100,000 rows, in a real PostgreSQL.
import fake_net
import net { Net }
import residual { Facts, Rule, RuleSet, parse }
import residual/postgres { SqlFilter, Table }
import server/db
import server/test_db

import ./database { create_english, find, zones }
import ./helpers { allowing }

const create_documents = db.step(
  "documents",
  """
    create table document (
      id bigint primary key, owner_id bigint, level smallint, pages integer,
      team text collate english, title varchar(20), key uuid,
      shared_with bigint[], floors smallint[], tags varchar(20)[] collate english, links uuid[],
      created_at timestamptz, expires timestamp);
    insert into document
      select n, n, 3 + n % 1000, n, 't' || n, 't' || n, lpad(n::text, 32, '0')::uuid,
        array[n + 1], array[n % 20000], array['t' || n], array[lpad(n::text, 32, '0')::uuid],
        to_timestamp(1800000000.5 + (n - 99998) * 60),
        to_timestamp(1800000000.5 + (3 - n) * 60) at time zone 'UTC'
      from generate_series(1, 100000) n;
    update document set team = 'web', level = 2, pages = null where id = 50;
    update document set team = 'ops', level = null, created_at = null where id = 60;
    create index on document (owner_id);
    create index on document (level);
    create index on document (pages);
    create index on document (team);
    create index on document (title);
    create index on document (key);
    create index on document (created_at);
    create index on document (expires);
    create index on document using gin (shared_with);
    create index on document using gin (floors);
    create index on document using gin (tags);
    create index on document using gin (links);
    analyze document
    """,
)

with fake_net.Network = test_db.network(),
  Net = fake_net.FakeNet {},
  test_db.TestDb = test_db.new([create_english, create_documents])

type Documents {}

fn documents() -> Table<Documents> {
  Table.new([
    ("owner", :bigint("d.owner_id")),
    ("level", :smallint("level")),
    ("pages", :integer("pages")),
    ("team", :text("team")),
    ("title", :varchar("title")),
    ("key", :uuid("key")),
    ("created", :timestamptz("d.created_at")),
    ("expires", :timestamp("expires")),
    ("shared_with", :bigint_array("shared_with")),
    ("floors", :smallint_array("floors")),
    ("tags", :varchar_array("tags")),
    ("links", :uuid_array("links")),
  ])
}

const at_now: Facts = Map.of_pairs([("now", :number(1_800_000_000))])

fn filter_of(condition: Str, known: Facts = at_now) -> SqlFilter<Documents> {
  documents().filter_for(allowing(parse(condition)), "allow", known)
}

const key_7 = `"00000000-0000-0000-0000-000000000007"`
const key_8 = `"00000000-0000-0000-0000-000000000008"`

test "equality, lists, limits on numbers and items of arrays are found by their indexes" {
  set_time_limit(120s)
  cases: List<(Text, List<Int>)> = [
    (`owner == 7 or team in ["web", "ops"] or shared_with contains 7`, [6, 7, 50, 60]),
    ("not (level > 2)", [50, 60]),
    ("level <= 2", [50]),
    ("owner > 99999 or owner < 2", [1, 100_000]),
    ("not (pages < 100000) or not (pages >= 2)", [1, 50, 100_000]),
    ("not (level <= 9223372036854775807)", [60]),
    (`level in [2, null, 40000, "2"]`, [50, 60]),
    ("pages == null", [50]),
    ("owner in [7, {List.filled_by(200, n => "-{n}").join(", ")}] or level == 2", [7, 50]),
    ("pages in [7, 8] or owner in [9, 10]", [7, 8, 9, 10]),
    (`team == "t7" or title == "t8" or title in ["t9", "t10", "\u0000"]`, [7, 8, 9, 10]),
    (
      `team == "` + "long".repeat(10_000) + `" or tags contains "` + "long".repeat(10_000) + `"`,
      [],
    ),
    ("key == {key_7}", [7]),
    ("key in [{key_7}, {key_8}, \"nobody\"]", [7, 8]),
    (`tags contains "t7" or links contains ` + key_8, [7, 8]),
    ("floors contains 7", [7, 20_007, 40_007, 60_007, 80_007]),
  ]

  test_db.connect(connection => with db.Pool = db.new_pool(), db.Db = connection {
    db.snapshot(tx => {
      for (condition, ids) in cases {
        expect (condition, find(edit tx, filter_of(condition))) == (condition, (ids, false))
      }

      // No index helps here, which shows that a whole scan is noticed.
      expect find(edit tx, filter_of("owner == level")) == ([], true)
    })
  })
}

test "limits on times, equality and lists are found by their indexes, in any zone" {
  set_time_limit(120s)
  cases: List<(Text, List<Int>)> = [
    ("expires > now", [1, 2]),
    ("not (created < now)", [60, 99_998, 99_999, 100_000]),
    ("created == now", [99_998]),
    ("expires == now", [3]),
    ("expires >= now or created > now", [1, 2, 3, 99_999, 100_000]),
    ("not (expires <= now)", [1, 2]),
    ("created <= 1794000180 or expires < 1794000240", [1, 100_000]),
    ("not (created > 1794000180) or not (expires >= 1794000240)", [1, 60, 100_000]),
    ("not (created <= 9223372036854775807) or created < -999999999999999", [60]),
    ("created == null or expires == 9223372036854775807", [60]),
    ("created >= now and created in [0, 1800000000, 1800000120]", [99_998, 100_000]),
  ]

  test_db.connect(connection => with db.Pool = db.new_pool(), db.Db = connection {
    db.snapshot(tx => {
      // Each statement is run more than five times, after which its plan may change.
      for zone in zones + zones + zones {
        _ = tx.all<Text>("select set_config('timezone', {zone}, true)")
        for (condition, ids) in cases {
          expect (condition, find(edit tx, filter_of(condition))) == (condition, (ids, false))
        }
      }
    })
  })
}

fn row(id: Int) -> Facts {
  Map.of_pairs([
    ("owner", :number(id)),
    ("level", :number(3 + id % 1_000)),
    ("team", :text("t{id}")),
    ("shared_with", :list([:number(id + 1)])),
  ])
}

test "a filter from 1,000 rules runs" {
  set_time_limit(300s)
  rules = RuleSet {
    rules: List.filled_by(1_000, n => Rule {
      when: parse(
        "owner > {n * 90} and level == {n} and (team != \"t{n}\" or shared_with contains {n})"
      ),
      outcome: n % 2 == 0,
    }),
    otherwise: false,
  }

  filter = documents().filter_for(rules, true, Facts())
  found = test_db.connect(connection => with db.Pool = db.new_pool(), db.Db = connection {
    db.snapshot(tx => {
      // As the README says, PostgreSQL would otherwise spend minutes on compiling the condition.
      _ = tx.all<Text>("select set_config('jit', 'off', true)")
      Set.of(find(edit tx, filter).0)
    })
  })

  for id in 1..=100_000 by 331 { expect found.has(id) == rules.decide(row(id)) }
}

// A plan that's shared between runs searches each list from its start, which can take minutes here.
test "a filter with long lists stays planned for its own values, however often it's run" {
  set_time_limit(300s)
  known: Facts = Map.of_pairs([
    ("pages_known", :list(List.filled_by(200_000, n => :number(n + 4)))),
    ("times_known", :list(List.filled_by(200_000, n => :number(1_799_999_940 - n * 30)))),
    ("teams_known", :list(List.filled_by(200_000, n => :text("t{n + 3}")))),
  ])

  cases: List<(Text, List<Int>)> = [
    ("pages not in pages_known and (team in teams_known or level == 2)", [3, 50]),
    ("pages not in pages_known", [1, 2, 3, 50]),
    ("expires not in times_known", [1, 2, 3]),
  ]

  test_db.connect(connection => with db.Pool = db.new_pool(), db.Db = connection {
    db.snapshot(tx => {
      for (condition, ids) in cases {
        filter = filter_of(condition, known)
        for _ in 0..8 { expect find(edit tx, filter).0 == ids }
      }

      shared_plans =
        tx.all<Int>("select generic_plans from pg_prepared_statements where custom_plans > 0")
      expect not shared_plans.is_empty() and shared_plans.sum() == 0
    })
  })
}
