// Signing in and out, and how long a session lasts.
import server/scenarios { as_user, kill, start, wait }
import /src/main { with_server }
import ./helpers/people { add_member, is_signed_in, password_of, sign_in, try_sign_in }
import ./helpers/timing { skip_time }

with main

test "only the right name and password get a token" {
  with_server(() => {
    signed_in = try_sign_in("root", password_of("root"))
    expect signed_in.status() == 201 and not signed_in.text_at("token").is_empty()
    expect try_sign_in("root", "another password").status() == 401
    expect try_sign_in("nobody", password_of("root")).status() == 401
  })
}

test "each session is listed as the current one to its own host, and to no other" {
  with_server(() => {
    first = add_member("ann")
    wait(2s)
    for own, host in [first, sign_in("ann")] {
      page = host.get("/sessions")
      expect page.int_at("items.size") == 2
      oldest_first = [0, 1].sorted_by(at => page.text_at("items.{at}.started_at"))
      for turn, at in oldest_first {
        expect page.json_at("items.{at}.is_current") == "{turn == own}"
      }
    }
  })
}

test "signing out ends only this session, and the others outlast a restart" {
  with_server(() => {
    (here, other) = (sign_in("root"), sign_in("root"))
    expect here.delete("/sessions/current").status() == 204
    kill()
    start([])
    expect not is_signed_in(here) and is_signed_in(other)
  })
}

test "a session ends after 12 idle hours, or after a week in any case" {
  with_server(() => {
    (busy, idle) = (sign_in("root"), sign_in("root"))
    skip_time(11h + 50m)
    expect is_signed_in(busy)
    skip_time(20m)
    expect is_signed_in(busy) and not is_signed_in(idle)

    for _ in 0..14 {
      skip_time(11h)
      expect is_signed_in(busy)
    }

    skip_time(2h)
    expect not is_signed_in(busy)
  })
}

test "a member's 201st session ends their least recently used, and no other" {
  set_time_limit(120s)
  unused = each(0, 7, 31, 32, 199)
  with_server(() => {
    bo = add_member("bo")
    _ = add_member("ann").delete("/sessions/current")
    hosts = List.filled_by(200, _ => sign_in("ann"))
    skip_time(1h)
    for at, host in hosts {
      if at != unused { expect is_signed_in(host) }
    }

    newest = sign_in("ann")
    expect newest.get("/sessions").int_at("items.size") == 200 and is_signed_in(bo)
    expect hosts.find_where(host => not is_signed_in(host)) == unused
  })
}

test "changing a password needs the old one, and ends every earlier session" {
  with_server(() => {
    (here, other) = (add_member("ann"), sign_in("ann"))
    body = `{"old_password":"the password of ann","new_password":"a better password"}`
    expect here.post("/password", body.replace("of ann", "of bo")).status() == 403

    renewed = as_user("ann").with_login(here.post("/password", body))
    expect is_signed_in(renewed) and not is_signed_in(here) and not is_signed_in(other)
    expect try_sign_in("ann", "a better password").status() == 201
  })
}
