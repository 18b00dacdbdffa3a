// Helpers for the tests that run on a real PostgreSQL.
import residual/postgres { SqlFilter }
import server/db
import server/test_db

// It puts "a" before "Z".
pub const create_english =
  db.step("english", "create collation english (provider = icu, locale = 'en')")

pub const zones: List<Text> = ["UTC", "America/New_York", "Asia/Tokyo"]

// The ids that a filter finds in the table `document`, and whether all of that table was scanned.
pub fn find<T>(edit tx: db.Tx, filter: SqlFilter<T>) -> (List<Int>, Bool) {
  before = whole_scans(edit tx)
  ids = tx.all<Int>("select id from document d where {filter.sql}").sorted()
  (ids, whole_scans(edit tx) > before)
}

pub fn connect_and_find<T>(filter: SqlFilter<T>) -> (List<Int>, Bool) {
  test_db.connect(connection => with db.Pool = db.new_pool(), db.Db = connection {
    db.snapshot(tx => find(edit tx, filter))
  })
}

// How often this transaction has read all of the table.
fn whole_scans(edit tx: db.Tx) -> Int {
  tx.all<Int>("select pg_stat_get_xact_numscans('document'::regclass)")[0]
}
