// Starts the real server beside a database, on a simulated network and clock. The tests that use it
// are in scenes/, with a file for each subject.
import keys { FakeKeys }
import sql
import server/db { Schema }
import server/test_db

pub const admin_token: Str = "the admin's token for tests"

// The test database accepts any client, so its password is empty.
pub fn fake_keys() -> FakeKeys {
  FakeKeys.with_keys([("DATABASE_URL", "".bytes), ("ADMIN_TOKEN", admin_token.bytes)])
}

// Earlier releases, and how many migration steps each ran.
pub table Release    | steps: Int {
  // The last that could store a token for account 1. "store_no_token_for_first_admin" came next.
  stored_admin_token | 27

  // The last that had no corrections or withdrawals. "add_dropped_for" came next.
  before_corrections | 28
}

pub fn with_server(scene: fn()) { with_saved_rows([], scene) }

// The statements add their rows before the server starts.
pub fn with_saved_rows(saved: [Sql], scene: fn()) {
  test_db.run(main, database.Migrations.steps, inserts: saved, scene)
}

// The server starts on a database that an earlier release left, and upgrades it.
pub fn with_upgrade_from(release: Release, saved: [Sql], scene: fn()) {
  test_db.run(main, database.Migrations.steps[..release.steps], inserts: saved, scene)
}

// Sends the statements to the scene's database, in one transaction.
pub fn commit(statements: [sql.Statement]) {
  with db.Pool = db.new_pool(), db.Db = test_db.of_scene() {
    db.transaction(tx => for statement in statements { tx.execute(statement) })
  }
}
