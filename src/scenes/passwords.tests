// The password that an admin gives with each change, and how wrong ones are slowed down.
import tasks
import server/scenarios { anonymous, checkpoint, count_writes_containing }
import /src/main { with_server }
import ./helpers/guessing { PasswordRoute, guess_in_turn }
import ./helpers/people {
  add_member, change_member, invite, is_signed_in, join, member_path, new_code, password_of,
  sign_in, with_admin_password, wrong_password,
}
import ./helpers/replies { is_bad_password }
import ./helpers/timing { race }

with main

test "a session that an admin left behind isn't enough to change who is in the lab" {
  with_server(() => {
    (bo, rae) = (add_member("bo"), add_member("rae", :reviewer))
    (left, bo_path, rae_path) = (sign_in("root"), member_path("bo"), member_path("rae"))
    roster = left.get("/members").body

    replies = [
      left.post("/members", `{"name":"eve","role":"admin"}`),
      left.patch(bo_path, `{"role":"admin"}`),
      left.post("{rae_path}/code", ""),
      left.patch(rae_path, `{"disabled":true}`),
    ]
    expect replies.map(reply => reply.status()) == [400, 400, 400, 400]
    expect left.get("/members").body == roster and is_signed_in(bo) and is_signed_in(rae)
  })
}

test "an invitation needs the caller's own password, every time" {
  with_server(() => {
    _ = add_member("ada", :admin)
    (root, eve) = (sign_in("root"), `{"name":"eve","role":"admin"}`)
    expect root.post("/members", eve).status() == 400
    expect is_bad_password(root.post("/members", with_admin_password(eve, password_of("ada"))))
    expect not root.get("/members").contains(`"eve"`)

    invited = invite(root, "eve", :admin)
    expect invited.status() == 201 and root.post("/members", eve).status() == 400
    expect invited.text_at("id") == root.get("/members").text_at("items.2.id")
    expect join(invited.text_at("code"), password_of("eve")).status() == 204
  })
}

test "a new code needs the password, and without it the member keeps theirs and their session" {
  with_server(() => {
    (root, bo, bo_path) = (sign_in("root"), add_member("bo"), member_path("bo"))
    expect root.post("{bo_path}/code", "").status() == 400
    expect is_bad_password(root.post("{bo_path}/code", with_admin_password(`{}`, wrong_password)))
    expect is_signed_in(bo) and is_signed_in(sign_in("bo"))

    replaced = new_code(root, bo_path)
    expect replaced.status() == 201 and not replaced.text_at("code").is_empty()
    expect not is_signed_in(bo)
  })
}

test "changing a member needs the password, and something to change" {
  with_server(() => {
    (root, bo, bo_path) = (sign_in("root"), add_member("bo"), member_path("bo"))
    roster = root.get("/members").body
    expect root.patch(bo_path, `{"role":"admin"}`).status() == 400
    expect is_bad_password(
      root.patch(bo_path, with_admin_password(`{"disabled":true}`, wrong_password))
    )
    expect change_member(root, bo_path, `{}`).status() == 400
    expect root.get("/members").body == roster and bo.get("/comparison").status() == 403

    expect change_member(root, bo_path, `{"role":"reviewer"}`).status() == 204
    expect bo.get("/comparison").status() == 200
  })
}

test "a request with a wrong password ends no code" {
  with_server(() => {
    (root, ada) = (sign_in("root"), add_member("ada", :admin))
    code = invite(ada, "kim").text_at("code")
    expect is_bad_password(
      ada.post("/members", with_admin_password(`{"name":"kim"}`, wrong_password))
    )
    expect is_bad_password(
      root.patch(member_path("ada"), with_admin_password(`{"disabled":true}`, wrong_password))
    )
    expect is_bad_password(
      root.post("{member_path("kim")}/code", with_admin_password(`{}`, wrong_password))
    )
    expect join(code, password_of("kim")).status() == 204
  })
}

test "a wrong password is refused before a taken name, an unknown id or the caller's own" {
  with_server(() => {
    (root, _) = (sign_in("root"), add_member("bo"))
    expect is_bad_password(
      root.post("/members", with_admin_password(`{"name":"bo"}`, wrong_password))
    )
    taken = invite(root, "bo")
    expect taken.status() == 409 and taken.text_at("code") == "taken"

    for (path, refusal) in [("/members/nobody", 404), (member_path("root"), 403)] {
      expect is_bad_password(
        root.patch(path, with_admin_password(`{"disabled":true}`, wrong_password))
      )
      expect is_bad_password(root.post("{path}/code", with_admin_password(`{}`, wrong_password)))
      for reply in [change_member(root, path, `{"disabled":true}`), new_code(root, path)] {
        expect reply.status() == refusal and not reply.contains("bad_password")
      }
    }
  })
}

const roster_routes: List<PasswordRoute> = [:invite, :new_code, :change_member]

test "someone who isn't an admin is refused, whichever password they send" {
  route = each(roster_routes)
  with_server(() => {
    (root, bo, rae) = (sign_in("root"), add_member("bo"), add_member("rae", :reviewer))
    (bo_path, roster) = (member_path("bo"), root.get("/members").body)
    for password in [password_of("rae"), password_of("root"), wrong_password] {
      refused = route.send(rae, bo_path, password)
      expect refused.status() == 403 and not refused.contains("bad_password")
      expect route.send(anonymous(), bo_path, password).status() == 401
    }

    expect root.get("/members").body == roster and is_signed_in(bo)
  })
}

test "a sixth wrong password on any route is held back, just as on POST /password alone" {
  first_five = each(List.filled(5, PasswordRoute.change_password), PasswordRoute.all.map(it => it))
  sixth = each(PasswordRoute.all)
  with_server(() => {
    (root, _) = (sign_in("root"), add_member("bo"))
    expect guess_in_turn(root, member_path("bo"), first_five + [sixth])
      == [false, false, false, false, false, true]
    expect root.get("/members").status() == 200
  })
}

test "guessing on every route at once, from two sessions, gives no more guesses" {
  with_server(() => {
    (hosts, _) = ([sign_in("root"), sign_in("root")], add_member("bo"))
    (bo_path, began) = (member_path("bo"), Clock.monotonic())
    was_answered_soon = tasks.map_index(20, i => {
      reply = PasswordRoute.all[i % 5].send(hosts[i / 10], bo_path, wrong_password)
      expect is_bad_password(reply) or reply.status() == 429
      is_bad_password(reply) and Clock.monotonic() - began < 1s
    })

    expect was_answered_soon.count(it => it) == 5
  })
}

test "an admin who loses their role or session while their password is held back changes nothing" {
  route = each(roster_routes)
  (removal, refusal) = each((`{"role":"reviewer"}`, 403), (`{"disabled":true}`, 401))
  with_server(() => {
    (root, ada, bo) = (sign_in("root"), add_member("ada", :admin), add_member("bo"))
    (ada_path, bo_path) = (member_path("ada"), member_path("bo"))
    _ = guess_in_turn(ada, bo_path, List.filled(5, route))
    (removed, late) = race(
      500ms,
      () => change_member(root, ada_path, removal),
      () => route.send(ada, bo_path, password_of("ada")),
    )

    expect removed.status() == 204 and late.status() == refusal
    expect root.get("/members").int_at("items.size") == 3 and bo.get("/members").status() == 403
  })
}

test "an admin's password is never saved, logged or sent back, whatever the answer" {
  route = each(roster_routes)
  with_server(() => {
    (ada, _) = (add_member("ada", :admin).with_header("idempotency-key", "1"), add_member("bo"))
    (bo_path, since, password) = (member_path("bo"), checkpoint(), password_of("ada"))
    replies = [
      route.send(ada, bo_path, password),
      route.send(ada, bo_path, "{password}?"),
      ada.post("/members", with_admin_password(`{"name":"bo"}`, password)),
      ada.post("/members", with_admin_password(`{"name":7}`, password)),
      ada.post("/members", with_admin_password(`{"name":`, password)),
    ]

    expect replies[0].status() is 201 | 204
    expect replies[1..].map(reply => reply.status()) == [403, 409, 400, 400]
    expect not replies.any(reply => reply.contains(password))
    expect since.places_reached(password) == [] and count_writes_containing(password) == 0
  })
}
