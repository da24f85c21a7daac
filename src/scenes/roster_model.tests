// Generated changes to the roster, against a plain model.
import json
import server/scenarios { TestClient, as_user, wait }
import /src/access { Role }
import /src/main { with_server }
import ./helpers/guessing { PasswordRoute }
import ./helpers/people {
  add_member, change_member, invite, join, new_code, password_of, roster_field, sign_in,
  try_sign_in, wrong_password,
}
import ./helpers/replies { is_bad_password }

with main

// Ada and Root are admins at first, and Eve hasn't been invited.
type Person = ada | root | eve

type RosterStep =
  | invite(Person, Person, Role)
  | new_code(Person, Person)
  | set_role(Person, Person, Role)
  | set_disabled(Person, Person, Bool)
  | join(Person)
  | use_left_session(Person, Person, PasswordRoute)

type RosterSteps = List<RosterStep> where it.size <= 14

// `code` is the last one that was made for them, and `code_from` is who made it, while it works.
data ModelMember {
  id: Text,
  role: Role,
  is_disabled: Bool = false,
  has_joined: Bool = false,
  has_password: Bool = false,
  code: Text = "",
  code_from: Person? = none,
}

// It works out each reply from NOTES.md, with none of the server's code.
type RosterModel { people: Map<Person, ModelMember> }

fn RosterModel.is_admin(self, person: Person) -> Bool {
  @people.get(person) is some(member) and member.role == :admin and not member.is_disabled
}

fn RosterModel.can_sign_in(self, person: Person) -> Bool {
  @people.get(person) is some(member) and member.has_password and not member.is_disabled
}

// Returns the admin's client, or none if they can't act as one.
fn RosterModel.as_admin(self, by: Person) -> TestClient? {
  if @is_admin(by) and @can_sign_in(by) { sign_in(by.name) } else { none }
}

fn RosterModel.invite(edit self, by: Person, whom: Person, role: Role) {
  reply = invite(@as_admin(by) else return, whom.name, role)
  if @people.get(whom) is some(member) and (member.has_joined or member.is_disabled) {
    expect reply.status() == 409
    return
  }

  expect reply.status() == 201
  @people[whom] = ModelMember {
    id: reply.text_at("id"),
    role,
    code: reply.text_at("code"),
    code_from: by,
  }
}

fn RosterModel.new_code(edit self, by: Person, whom: Person) {
  admin = @as_admin(by) else return
  edit member = @people.get(whom) else return
  reply = new_code(admin, "/members/{member.id}")
  expect reply.status() == if by == whom { 403 } else if member.is_disabled { 409 } else { 201 }
  if reply.status() != 201 { return }

  member.has_password = false
  member.code = reply.text_at("code")
  member.code_from = by
}

fn RosterModel.change(edit self, by: Person, whom: Person, role: Role?, disabled: Bool?) {
  admin = @as_admin(by) else return
  edit member = @people.get(whom) else return
  body = json.object().put("role", role).put("disabled", disabled).finish()
  expect change_member(admin, "/members/{member.id}", body).status()
    == if by == whom { 403 } else { 204 }
  if by == whom { return }

  member.role = role else member.role
  member.is_disabled = disabled else member.is_disabled
  if member.is_disabled { member.code_from = none }
}

// Without the password, nothing changes. The wait keeps the guesses under the library's limits.
fn RosterModel.use_left_session(self, of: Person, whom: Person, route: PasswordRoute) {
  admin = @as_admin(of) else return
  member = @people.get(whom) else return
  expect is_bad_password(route.send(admin, "/members/{member.id}", wrong_password))
  wait(1m)
}

// A code only works for as long as whoever made it stays an admin.
fn RosterModel.end_unbacked_codes(edit self) {
  admins = Person.all.filter(person => @is_admin(person))
  for _, edit member in @people {
    if member.code_from is some(giver) and not admins.has(giver) { member.code_from = none }
  }
}

fn RosterModel.join(edit self, whom: Person) {
  edit member = @people.get(whom) else return
  if member.code.is_empty() { return }

  // The library answers 409 if the same code and password are sent again.
  if member.has_password {
    expect join(member.code, "someone else's password").status() == 403
    return
  }

  works = member.code_from is not none
  expect join(member.code, password_of(whom.name)).status() == if works { 204 } else { 403 }
  if works { member.has_joined = true }
  member.has_password = works
  member.code_from = none
}

test "admins' changes and their codes let in just the people that a plain model does" (
  steps: RosterSteps,
) {
  with_server(() => {
    _ = add_member("ada", :admin)
    var model = RosterModel { people: Map() }
    for person in [Person.root, :ada] {
      id = roster_field(person.name, "id")
      model.people[person] = ModelMember { id, role: :admin, has_joined: true, has_password: true }
    }

    for step in steps {
      match step {
        :invite(by, whom, role) => model.invite(by, whom, role)
        :new_code(by, whom) => model.new_code(by, whom)
        :set_role(by, whom, role) => model.change(by, whom, role, none)
        :set_disabled(by, whom, disabled) => model.change(by, whom, none, disabled)
        :join(whom) => model.join(whom)
        :use_left_session(of, whom, route) => model.use_left_session(of, whom, route)
      }

      model.end_unbacked_codes()
    }

    expect Person.all.any(person => model.as_admin(person) is not none)
    for person in Person.all {
      model.join(person)
      reply = try_sign_in(person.name, password_of(person.name))
      expect (reply.status() == 201) == model.can_sign_in(person)
      if reply.status() != 201 { continue }

      host = as_user(person.name).with_login(reply)
      expect (host.get("/members").status() == 200) == model.is_admin(person)
      expect (host.get("/comparison").status() == 200)
        == (model.people.get(person)?.role != :member)
    }
  })
}
