// Invitations, codes and roles.
import tasks
import /src/main { with_server }
import ./helpers/people {
  add_member, change_member, invite, is_signed_in, join, member_path, new_code, password_of,
  roster_field, sign_in, try_sign_in,
}
import ./helpers/replies { listed_names }
import ./helpers/runs { record, run_json }
import ./helpers/timing { leads, race, skip_time }

with main

test "members are listed in the order that they were invited, after the first admin" {
  with_server(() => {
    root = sign_in("root")
    for name in ["sam", "ann"] { _ = add_member(name) }
    for name in ["kim", "bo", "kim"] { expect invite(root, name).status() == 201 }
    expect listed_names(root.get("/members")) == ["root", "sam", "ann", "kim", "bo"]
  })
}

test "only the latest invitation works, and only once" {
  with_server(() => {
    root = sign_in("root")
    replaced = invite(root, "ann").text_at("code")
    code = invite(root, "ann", :reviewer).text_at("code")
    expect join(replaced, password_of("ann")).status() == 403
    expect join(code, password_of("ann")).status() == 204
    expect join(code, "someone else's password").status() == 403
    expect invite(root, "Ann").status() == 409
    expect try_sign_in("ann", password_of("ann")).status() == 201

    roster = root.get("/members")
    expect roster.text_at("items.1.name") == "ann" and roster.text_at("items.1.role") == "reviewer"
  })
}

test "an invitation as an admin can be replaced like any other" {
  with_server(() => {
    root = sign_in("root")
    mistaken = invite(root, "ann", :admin).text_at("code")
    expect invite(root, "ann").status() == 201
    expect join(mistaken, password_of("ann")).status() == 403
    expect root.get("/members").text_at("items.1.role") == "member"
  })
}

test "only an admin manages the roster, and can't lower or disable themselves" {
  with_server(() => {
    callers = [add_member("ann"), add_member("rae", :reviewer)]
    ann_path = member_path("ann")
    for caller in callers {
      expect caller.get("/members").status() == 403
      expect invite(caller, "eve").status() == 403
      expect change_member(caller, ann_path, `{"role":"reviewer"}`).status() == 403
      expect new_code(caller, ann_path).status() == 403
    }

    root = sign_in("root")
    expect change_member(root, member_path("root"), `{"role":"member"}`).status() == 403
    expect change_member(root, member_path("root"), `{"disabled":true}`).status() == 403
    expect change_member(root, ann_path, `{"role":"admin"}`).status() == 204
    expect callers[0].get("/members").status() == 200
  })
}

test "an admin can replace another admin's password, but not their own" {
  with_server(() => {
    ada = add_member("ada", :admin)
    (root_path, ada_path) = (member_path("root"), member_path("ada"))
    expect new_code(ada, ada_path).status() == 403
    expect join(new_code(ada, root_path).text_at("code"), "a new password").status() == 204
    expect try_sign_in("root", "a new password").status() == 201
  })
}

test "an admin who's made a member can't finish an invitation that they were sending" {
  with_server(() => {
    (root, ada) = (sign_in("root"), add_member("ada", :admin).with_slow_body(2s))
    ada_path = member_path("ada")
    (demoted, late) = race(
      1s,
      () => change_member(root, ada_path, `{"role":"member"}`),
      () => invite(ada, "eve", :admin),
    )
    expect demoted.status() == 204 and late.status() == 403
    expect root.get("/members").int_at("items.size") == 2
  })
}

test "if two admins remove each other at once, exactly one is left" {
  body = each(`{"disabled":true}`, `{"role":"member"}`)
  with_server(() => {
    admins = [sign_in("root"), add_member("ada", :admin)]
    paths = [member_path("ada"), member_path("root")]
    statuses = simulate(
      only: [],
      () => tasks.map_index(2, i => change_member(admins[i], paths[i], body).status()),
    )
    expect statuses.count(status => status == 204) == 1
    expect admins.count(admin => admin.get("/members").status() == 200) == 1
  })
}

test "a disabled member is signed out, and can't sign in until they're enabled" {
  with_server(() => {
    (root, ann) = (sign_in("root"), add_member("ann"))
    expect change_member(root, member_path("ann"), `{"disabled":true}`).status() == 204
    expect ann.post("/runs", run_json(["0+512"])).status() == 401
    expect try_sign_in("ann", password_of("ann")).status() == 403

    expect change_member(root, member_path("ann"), `{"disabled":false}`).status() == 204
    expect ann.post("/runs", run_json(["0+512"])).status() == 401
    expect sign_in("ann").post("/runs", run_json(["0+512"])).status() == 201
  })
}

test "disabling a member works even with an idempotency key that did so before" {
  with_server(() => {
    root = sign_in("root")
    with_key = root.with_header("idempotency-key", "1")
    ann_path = "/members/{invite(root, "ann").text_at("id")}"
    for _ in 0..2 {
      expect change_member(root, ann_path, `{"disabled":false}`).status() == 204
      expect change_member(with_key, ann_path, `{"disabled":true}`).status() == 204
      expect root.get("/members").json_at("items.1.disabled") == "true"
    }
  })
}

test "a new code replaces a forgotten password, and keeps the member's role" {
  with_server(() => {
    (root, rae) = (sign_in("root"), add_member("rae", :reviewer))
    code = new_code(root, member_path("rae")).text_at("code")
    expect rae.post("/runs", run_json(["0+512"])).status() == 401
    expect try_sign_in("rae", password_of("rae")).status() == 401
    expect join(code, "a password to remember").status() == 204
    expect try_sign_in("rae", "a password to remember").status() == 201
    expect root.get("/members").text_at("items.1.role") == "reviewer"
  })
}

test "a member is shown as invited from when they're given a code until they use it" {
  with_server(() => {
    root = sign_in("root")
    invitation = invite(root, "kim").text_at("code")
    expect roster_field("kim", "invited") == "true"
    expect join(invitation, password_of("kim")).status() == 204
    expect roster_field("kim", "invited") == "false"

    replacement = new_code(root, member_path("kim")).text_at("code")
    expect roster_field("kim", "invited") == "true"
    expect join(replacement, "a new password").status() == 204
    expect roster_field("kim", "invited") == "false"
  })
}

test "inviting a namesake doesn't hand them the account of a member who forgot their password" {
  with_server(() => {
    root = sign_in("root")
    _ = record(add_member("rae", :reviewer), run_json(["0+512"]))
    code = new_code(root, member_path("rae")).text_at("code")

    expect invite(root, "Rae").status() == 409
    expect join(code, password_of("rae")).status() == 204
    expect sign_in("rae").get("/comparison").status() == 200
  })
}

test "someone who lost their invitation and was given a new code can still be invited again" {
  with_server(() => {
    root = sign_in("root")
    expect new_code(root, "/members/{invite(root, "ann").text_at("id")}").status() == 201
    expect invite(root, "ann").status() == 201
  })
}

test "an admin who has been removed can't come back with a code that they kept" {
  removal = each(`{"disabled":true}`, `{"role":"member"}`)
  with_server(() => {
    (root, ada) = (sign_in("root"), add_member("ada", :admin))
    _ = add_member("rae", :reviewer)
    kept = [invite(ada, "eve", :admin), new_code(ada, member_path("rae"))]
    roots = invite(root, "bo").text_at("code")

    expect change_member(root, member_path("ada"), removal).status() == 204
    for reply in kept {
      expect join(reply.text_at("code"), "a way back in").status() == 403
    }

    expect join(roots, password_of("bo")).status() == 204
  })
}

test "a code that an admin makes as they're being removed doesn't work afterward" {
  set_time_limit(120s)
  lead = each(leads)
  with_server(() => {
    (root, ada) = (sign_in("root"), add_member("ada", :admin))
    ada_path = member_path("ada")
    (removed, invited) = race(
      lead * 2,
      () => change_member(root, ada_path, `{"disabled":true}`),
      () => invite(ada, "eve", :admin),
    )

    expect removed.status() == 204
    if invited.status() == 201 {
      expect join(invited.text_at("code"), "a way back in").status() == 403
      expect lead != leads.first()
    } else {
      expect invited.status() == 401 and lead != leads.last()
    }
  })
}

test "removing an admin doesn't sign out those whom they invited, or end another's newer code" {
  with_server(() => {
    (root, ada) = (sign_in("root"), add_member("ada", :admin))
    expect join(invite(ada, "ann").text_at("code"), password_of("ann")).status() == 204
    ann = sign_in("ann")
    _ = invite(ada, "bo")
    _ = invite(ada, "cy")
    newer = [invite(root, "bo"), new_code(root, member_path("cy"))]

    expect change_member(root, member_path("ada"), `{"disabled":true}`).status() == 204
    expect is_signed_in(ann)
    for reply in newer {
      expect join(reply.text_at("code"), "a new password").status() == 204
    }
  })
}

test "a code works for 7 days, whether it's an invitation or for a forgotten password" {
  with_server(() => {
    root = sign_in("root")
    for name in ["ann", "bo"] { _ = add_member(name) }
    resets = ["ann", "bo"].map(name => new_code(root, member_path(name)).text_at("code"))
    invitations = ["cy", "di"].map(name => invite(root, name).text_at("code"))

    skip_time(24h * 7 - 1m)
    for code in [resets[0], invitations[0]] { expect join(code, "just in time").status() == 204 }
    skip_time(2m)
    for code in [resets[1], invitations[1]] { expect join(code, "just in time").status() == 403 }
    expect ["ann", "bo", "cy", "di"].map(name => try_sign_in(name, "just in time").status())
      == [201, 401, 201, 401]
  })
}
