// Signing in, and changing who is in the lab.
import json
import server/scenarios { Reply, TestClient, anonymous, as_user }
import /src/access { Role }
import ./replies { listed_names }

pub fn password_of(name: Str) -> Text { "the password of {name}" }

pub const wrong_password = "not anyone's password"

pub fn try_sign_in(name: Str, password: Str) -> Reply {
  anonymous().post("/sessions", json.object().put("name", name).put("password", password).finish())
}

pub fn sign_in(name: Str) -> TestClient {
  as_user(name).with_login(try_sign_in(name, password_of(name)))
}

pub fn is_signed_in(host: TestClient) -> Bool {
  status = host.get("/sessions").status()
  expect status == 200 or status == 401
  status == 200
}

// `body` is a JSON object.
pub fn with_admin_password(body: Str, password: Str) -> Text {
  comma = if body == `{}` { "" } else { "," }
  "\{\"admin_password\":{json.quote(password)}{comma}{body.trim_prefix(`{`)}"
}

// This and the next two send the caller's own password.
pub fn invite(admin: TestClient, name: Str, role: Role = :member) -> Reply {
  body = json.object().put("name", name).put("role", role).finish()
  admin.post("/members", with_admin_password(body, password_of(admin.name)))
}

pub fn change_member(admin: TestClient, path: Str, changes: Str) -> Reply {
  admin.patch(path, with_admin_password(changes, password_of(admin.name)))
}

pub fn new_code(admin: TestClient, path: Str) -> Reply {
  admin.post("{path}/code", with_admin_password(`{}`, password_of(admin.name)))
}

pub fn join(code: Str, password: Str) -> Reply {
  anonymous().post("/join", json.object().put("code", code).put("password", password).finish())
}

// Returns the new member, signed in.
pub fn add_member(name: Str, role: Role = :member) -> TestClient {
  code = invite(sign_in("root"), name, role).text_at("code")
  expect join(code, password_of(name)).status() == 204
  sign_in(name)
}

// Returns one field of a member, as GET /members shows it.
pub fn roster_field(name: Str, field: Str) -> Text {
  roster = sign_in("root").get("/members")
  at = listed_names(roster).find_where(listed => listed == name) else panic("no such member")
  roster.text_at("items.{at}.{field}")
}

pub fn member_path(name: Str) -> Text { "/members/{roster_field(name, "id")}" }
