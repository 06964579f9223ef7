// The tests in scenes/ run the real server beside an empty database, on a simulated network and
// clock. This is how they start it.
import server/db { Schema }
import server/test_db

pub fn with_server(scene: fn()) { test_db.run(main, database.Migrations.steps, scene) }
