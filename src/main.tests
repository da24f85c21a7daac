// Starts the real server beside an empty database, on a simulated network and clock. The tests that
// call it are in scenes/, by subject.
import server/db { Schema }
import server/scenarios { anonymous }
import server/test_db
import ./scenes/helpers/people { invite, sign_in }

with main

const first_admin = ["ADMIN_NAME=root", "ADMIN_PASSWORD=the password of root"]

pub fn with_server(scene: fn()) {
  test_db.run(main, database.Migrations.steps, settings: first_admin, scene)
}

test "anyone can ask whether the server is up" {
  with_server(() => {
    health = anonymous().get("/healthz")
    expect health.status() == 200 and health.body == "ok"
  })
}

test "a member who had runs before codes were recorded counts as having joined" {
  earlier_steps = database.Migrations.steps[..9]
  test_db.run(
    main,
    earlier_steps,
    settings: first_admin,
    inserts: [
      "insert into st_member (id, name, login_name, stamp, login) values ('m1', 'ann', 'ann', 'unset$', 'invited'), ('m2', 'bo', 'bo', 'unset$', 'invited')",
      "insert into run values (1, 'm1', now(), 'sda', 1, 1, 1, 1, 1, 0, '[]')",
    ],
    () => {
      root = sign_in("root")
      expect invite(root, "ann").status() == 409 and invite(root, "bo").status() == 201
    },
  )
}
