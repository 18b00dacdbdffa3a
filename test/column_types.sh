#!/bin/sh
# Describes a column of each of PostgreSQL's usual types in every way that the package allows, and
# has `stet check --sql` judge them all. It may only accept a description under which every value of
# the column is compared rightly, as tests/postgres_model.tests shows of those that are listed here.
#
# The check tries one name of each kind everywhere, and each other name in just one place. So the
# column is described among others of its kind that are right.
set -eu

. test/new_app.sh
add_database

# Each description, and then the types that it fits, the exact one first.
# Those that begin with `own` are domains.
cat > fits <<'END'
smallint smallint
integer integer smallint
bigint bigint integer smallint own_bigint
boolean boolean
text text varchar(9) own_text
varchar varchar(9) text own_text
uuid uuid
timestamptz timestamptz timestamp timestamp(0) own_time
timestamp timestamp timestamptz timestamp(0) own_time
smallint_array smallint[]
integer_array integer[] own_integers
bigint_array bigint[]
boolean_array boolean[]
text_array text[]
varchar_array varchar(9)[]
uuid_array uuid[]
smallint_array_with_intarray smallint[]
integer_array_with_intarray integer[] own_integers
END

others='numeric real float8 oid money bit(1) char(9) name citext mood bytea jsonb inet date time
  interval numeric[] char(9)[] citext[] timestamp[]'
set -f
types=$( (cut -d' ' -f2- fits; echo $others) | tr ' ' '\n' | sort -u)

# Each statement has a line of its own, which is how the check reports it.
{
  cat <<'END'
import local/residual { Facts, RuleSet }
import local/residual/postgres { Table }
import server/db { Db }

type Library {}

Library is db.Schema {
  steps = [
    db.step(
      "create_tables",
      """
        create extension citext;
        create type mood as enum ('calm');
        create domain own_bigint as bigint;
        create domain own_text as varchar(9);
        create domain own_time as timestamptz;
        create domain own_integers as integer[];
END
  n=0
  for type in $types; do echo "        create table t$((n += 1)) (c $type);"; done
  while read -r described type _; do
    echo "        create table exact_$described (a $type, b $type, c $type, y $type, z $type);"
  done < fits
  printf '        """,\n    ),\n  ]\n}\n\n'

  for at in $(seq "$(wc -l < fits)"); do echo "type Described$at {}"; done
  cat <<'END'

fn main() {
  rules = RuleSet { rules: [], otherwise: true }
  var database = db.open_from_settings(db.all_serializable())
  database.migrate<Library>()
  with Db = database {
END
  at=0
  while read -r described _; do
    fields=
    for name in a b exact.c t.c y z; do fields="$fields(\"$name\", :$described(\"$name\")), "; done
    table="Table<Described$((at += 1))>.new([$fields])"
    echo "    as_$described = $table.filter_for(rules, true, Facts())"
    n=0
    for type in $types; do
      query="select 1 from t$((n += 1)) t, exact_$described exact where {as_$described.sql}"
      echo "    _ = db.all<Int>(\"$query\")  // $described $type"
    done
  done < fits
  printf '  }\n}\n'
} > src/main.stet

judge() {
  stet check --sql -v > report 2>&1 || true
  sed -n "s|^src/main.stet:\([0-9]*\):.* doesn't match the schema.*|\1d|p" report > refused
  sed -f refused src/main.stet | sed -n 's|.*  // ||p' | sort > accepted
  awk '{ for (at = 2; at <= NF; at++) print $1, $at }' fits | sort > expected
  diff expected accepted || { tail -3 report; exit 1; }
}

judge

# With `intarray`, the two descriptions whose `contains` it would break fit nothing.
sed -i 's|create extension citext;|& create extension intarray;|' src/main.stet
sed -i '/^smallint_array /d; /^integer_array /d' fits
judge
