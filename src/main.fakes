// What a test gets by `with main`: a simulated network and clock, and the server's secrets.
import keys { FakeKeys }
import server/scenarios

with scenarios

pub const admin_token: Str = "the admin's token for tests"

// The test database accepts any client, so its password is empty.
with Keys, KeyChecks =
  FakeKeys.with_keys([("DATABASE_URL", "".bytes), ("ADMIN_TOKEN", admin_token.bytes)])
