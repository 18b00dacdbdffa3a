#!/bin/sh
# Runs each of the README's examples as a user's whole program, just as it's shown.
set -eu

. test/new_app.sh

# Prints the README's block of code that's number $2 among those in the language $1.
block() {
  awk -v fence="\`\`\`$1" -v wanted="$2" \
    '/^```$/ { code = 0 } code; $0 == fence && ++seen == wanted { code = 1 }' "$package/README.md"
}

# Runs the example's `main` on an empty database, where it has to create its table and find no rows.
run_main() {
  cat > src/main.tests <<'END'
import server/scenarios { CommandResult, run_command }
import server/test_db

test "the example runs" with scenarios {
  test_db.run(main, [], autostart: false, () => {
    expect run_command("") == CommandResult { stdout: "[]\n" }
  })
}
END
  stet test
}

# This comes before the database is added, since it mustn't need one.
block stet 1 > src/main.stet
stet run src/main.stet > printed
block text 1 | diff - printed

add_database

block stet 2 > src/main.stet
write_tests Library <<'END'
test "the example finds a user's own, team's and shared documents, apart from one on hold" {
  user: Facts = Map.of_pairs([
    ("user.id", :number(7)),
    ("user.clearance", :number(2)),
    ("user.teams", :list([:text("web"), :text("ops")])),
  ])

  test_db.connect(connection => with db.Pool = db.new_pool(), Db = connection {
    _ = db.execute("""
      insert into document values
        (1, 'Own', 7, 5, null, null), (2, 'Held', 7, 0, 'web', null),
        (3, 'Team', 3, null, 'web', null), (4, 'Shared', 3, 2, null, array[7]),
        (5, 'Secret', 3, 3, 'ops', array[7]), (6, 'Other', null, 0, null, null)
      """)
    expect readable_titles(user, 0, Set.of([2])) == ["Own", "Team", "Shared"]
    expect readable_titles(user, 1, Set()) == ["Held", "Team", "Shared"]
  })
}
END

stet test
run_main

block stet 3 > src/main.stet
write_tests Sharing <<'END'
test "the example finds the shares that have started, and are renewed or haven't expired" {
  test_db.connect(connection => with db.Pool = db.new_pool(), Db = connection {
    _ = db.execute("""
      insert into share values
        (1, '2027-01-15 08:00:00.9+00', '2027-01-15 08:00:01'),
        (2, '2027-01-15 08:00:01+00', '2028-01-01'),
        (3, '2027-01-01 00:00:00+00', '2027-01-15 08:00:00.9'),
        (4, '2027-01-01 00:00:00+00', null), (5, '2027-01-01 00:00:00+00', null)
      """)
    live = live_shares(Moment.from_seconds(1_800_000_000), Set.of([2, 5]))
    expect live.map(share => share.id) == [1, 5]
  })
}

test "the example finds a share that never expires" {
  test_db.connect(connection => with db.Pool = db.new_pool(), Db = connection {
    _ = db.execute("""
      insert into share values
        (1, '2027-01-01 00:00:00+00', 'infinity'), (2, '2027-01-01 00:00:00+00', '-infinity'),
        (3, '2027-01-01 00:00:00+00', '2027-01-15 08:00:01')
      """)
    expect live_shares(Moment.from_seconds(1_800_000_000), Set()).map(share => share.id) == [1, 3]
  })
}

test "the example reads the value of any time" {
  test_db.connect(connection => with db.Pool = db.new_pool(), Db = connection {
    _ = db.execute("""
      insert into share (id, expires) values
        (1, '-infinity'), (2, '1969-12-31 23:59:59.75'), (3, '294276-12-31 23:59:59.999999'),
        (4, 'infinity'), (5, null)
      """)
    _ = db.execute("update share set starts_at = '2027-01-01 00:00:00+00' where id > 0")
    live = live_shares(Moment.from_seconds(1_800_000_000), Set.of([1, 2, 3, 4, 5]))
    expect live.map(share => share.expires)
      == [Int.min_value(), -1, 9_224_318_015_999, Int.max_value(), none]
  })
}
END

stet test
run_main

# An example that's added to the README has to be added here too.
test -z "$(block stet 4)"
