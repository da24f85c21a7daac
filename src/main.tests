// These tests run the real server beside an empty database, on a simulated network and clock.
import json
import keys { FakeKeys }
import server/db { Schema }
import server/scenarios { Reply, TestClient, anonymous }
import server/test_db

with scenarios

// The test database accepts any client, so its password is empty.
with Keys, KeyChecks = FakeKeys.with_keys([("DATABASE_URL", "".bytes)])

fn with_server(scene: fn()) {
  first_admin = ["ADMIN_NAME=root", "ADMIN_PASSWORD={password_of("root")}"]
  test_db.run(main, database.Migrations.steps, settings: first_admin, scene)
}

// ## Signing in

fn password_of(name: Str) -> Text { "the password of {name}" }

fn try_sign_in(name: Str, password: Str) -> Reply {
  anonymous().post("/sessions", json.object().put("name", name).put("password", password).finish())
}

test "only the right name and password get a token" {
  with_server(() => {
    signed_in = try_sign_in("root", password_of("root"))
    expect signed_in.status() == 201 and not signed_in.text_at("token").is_empty()
    expect try_sign_in("root", "another password").status() == 401
    expect try_sign_in("nobody", password_of("root")).status() == 401
  })
}
