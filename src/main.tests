// A scene runs the real server beside an empty database, on a simulated network and clock. This
// starts it for the scenes in src/scenes.
import keys { FakeKeys }
import sql
import server/db { Schema }
import server/scenarios { checkpoint, start }
import server/test_db

with scenarios
with Keys, KeyChecks = server_keys()

pub const admin_token: Str = "the admin's token for tests"

// The test database accepts any client, so its password is empty.
pub fn server_keys(admin: Str = admin_token) -> FakeKeys {
  FakeKeys.with_keys([("DATABASE_URL", "".bytes), ("ADMIN_TOKEN", admin.bytes)])
}

pub fn with_server(scene: fn()) { test_db.run(main, database.Migrations.steps, scene) }

// Starts the server on a database that the first version made, with its ten migrations, and that
// has these rows.
pub fn with_upgrade(inserts: [Sql], scene: fn()) {
  test_db.run(main, database.Migrations.steps[..10], inserts: inserts, scene)
}

test "the server won't start with an admin token that could be guessed"
    with Keys, KeyChecks = server_keys(admin: "fifteen letters") {
  test_db.run(main, database.Migrations.steps, autostart: false, () => {
    since = checkpoint()
    start([])
    expect since.exit_codes() == [2] and since.was_logged("ADMIN_TOKEN")
  })
}
