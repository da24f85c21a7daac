// Sending a password, right or wrong, to each route that takes one.
import json
import server/scenarios { Reply, TestClient }
import ./people { with_admin_password, wrong_password }
import ./replies { is_bad_password }
import ./runs { withdraw }

// The routes that take a signed-in caller's password.
pub type PasswordRoute = invite | new_code | change_member | change_password | withdraw

pub fn PasswordRoute.send(self, caller: TestClient, target_path: Str, password: Str) -> Reply {
  match self {
    :invite => caller.post("/members", with_admin_password(`{"name":"eve"}`, password))
    :new_code => caller.post("{target_path}/code", with_admin_password(`{}`, password))
    :change_member => caller.patch(target_path, with_admin_password(`{"role":"admin"}`, password))
    :change_password => caller.post(
      "/password",
      json.object().put("old_password", password).put("new_password", "a better password").finish(),
    )
    :withdraw => withdraw(caller, 1, password: password)
  }
}

// Returns whether each wrong password was held back for a second or more.
pub fn guess_in_turn(caller: TestClient, target_path: Str, routes: [PasswordRoute]) -> List<Bool> {
  routes.map(route => {
    began = Clock.monotonic()
    expect is_bad_password(route.send(caller, target_path, wrong_password))
    Clock.monotonic() - began >= 1s
  })
}
