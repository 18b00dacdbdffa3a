// Helpers for the tests that run on a real PostgreSQL.
import residual { Facts, Rule, RuleSet, parse }
import server/db
import server/test_db

// It puts "a" before "Z".
pub const create_english =
  db.step("english", "create collation english (provider = icu, locale = 'en')")

pub const zones: List<Text> = ["UTC", "America/New_York", "Asia/Tokyo"]

pub fn allowing(condition: Str) -> RuleSet<Text> {
  RuleSet { rules: [Rule { when: parse(condition), outcome: "allow" }], otherwise: "deny" }
}

// How often this transaction has read all of the table `document`.
pub fn whole_scans(edit tx: db.Tx) -> Int {
  tx.all<Int>("select pg_stat_get_xact_numscans('document'::regclass)")[0]
}
