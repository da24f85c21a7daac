// Signing out a host that a member left, whatever it does meanwhile.
import json
import tasks
import server/scenarios { Reply, TestClient, anonymous, as_user, becomes_true, set_peer, wait }
import server/test_db
import /src/access { Role }
import /src/main { with_server }
import ./helpers/dataset_calls { make_dataset }
import ./helpers/guessing { PasswordRoute }
import ./helpers/people {
  add_member, is_signed_in, password_of, sign_in, try_sign_in, with_admin_password, wrong_password,
}
import ./helpers/replies { is_refused, listed_ids, listed_names }
import ./helpers/runs { record, run_json, withdraw, withdrawn_ids }
import ./helpers/tables { count_saved_runs }
import ./helpers/timing { Burst, leads, race }

with main

// ## With a session

test "signing out everywhere else ends my other sessions, and nobody else's" {
  with_server(() => {
    (here, bo) = (add_member("ann"), add_member("bo"))
    left = [sign_in("ann"), sign_in("ann")]
    expect here.get("/sessions").int_at("items.size") == 3

    expect here.delete("/sessions/others").status() == 204
    for host in left {
      expect host.post("/runs", run_json(["0+512"])).status() == 401
    }

    expect here.get("/sessions").int_at("items.size") == 1
    expect is_signed_in(bo) and is_signed_in(sign_in("ann"))
  })
}

test "signing out elsewhere works even if another host has used the same idempotency key" {
  with_server(() => {
    left = sign_in("root").with_header("idempotency-key", "1")
    expect left.delete("/sessions/others").status() == 204

    here = sign_in("root").with_header("idempotency-key", "1")
    expect here.delete("/sessions/others").status() == 204
    expect is_signed_in(here) and not is_signed_in(left)
  })
}

test "if two hosts sign each other out at once, exactly one stays signed in" {
  with_server(() => {
    hosts = [sign_in("root"), sign_in("root")]
    statuses = simulate(
      only: [],
      () => tasks.map_index(2, i => hosts[i].delete("/sessions/others").status()),
    )
    expect statuses.sorted() == [204, 401]
    for i, host in hosts { expect is_signed_in(host) == (statuses[i] == 204) }
  })
}

const password_change = `{"old_password":"the password of root","new_password":"a better password"}`

// The sessions are found in one step and ended in another, and a new password starts a new session.
test "a host that I left can't stay signed in by changing my password as I sign it out" {
  lead = each(leads)
  with_server(() => {
    (here, left) = (sign_in("root"), sign_in("root"))
    (signed_out, changed) = race(
      lead,
      () => here.delete("/sessions/others"),
      () => left.post("/password", password_change),
    )

    if signed_out.status() == 204 {
      // The library gives the 403 if the session ends just before it looks up the old password.
      expect changed.status() == 401
        or changed.status() == 403 and changed.text_at("code") == "bad_password"
      expect here.get("/sessions").int_at("items.size") == 1
      expect try_sign_in("root", password_of("root")).status() == 201
      expect lead != leads.last()
    } else {
      expect signed_out.status() == 401 and changed.status() == 201
      expect is_signed_in(as_user("root").with_login(changed)) and not is_signed_in(here)
      expect lead != leads.first()
    }

    expect not is_signed_in(left)
  })
}

// A dataset takes more statements than the others, so it needs longer leads to win.
table Write    | saved_in: Str | success: Int | lead_scale: Int {
  record       | "run"         | 201          | 1
  make_dataset | "dataset"     | 201          | 2
  withdraw     | "withdrawal"  | 200          | 1
}

fn Write.send(self, host: TestClient) -> Reply {
  match self {
    :record => host.post("/runs", run_json(["0+512"]))
    :make_dataset => make_dataset(host, "x")
    :withdraw => withdraw(host, 1)
  }
}

fn Write.count_shown(self, host: TestClient) -> Int {
  match self {
    :record => listed_ids(host.get("/runs")).size
    :make_dataset => listed_names(host.get("/datasets")).size
    :withdraw => withdrawn_ids(host).size
  }
}

// This read isn't slowed in a race, so it's over before the server's next statement.
fn Write.count_saved(self) -> Int { test_db.read_rows().count(row => row.table == @saved_in) }

// A left host's write is either saved before I'm told that it's signed out, or refused.
fn race_signing_out_against(write: Write) {
  lead = each(leads)
  with_server(() => {
    (here, left) = (sign_in("root"), sign_in("root"))
    _ = record(here, run_json(["0+512"]))
    saved_before = write.count_saved()
    var saved_by_then = 0
    (signed_out, written) = race(
      lead * write.lead_scale,
      () => {
        reply = here.delete("/sessions/others")
        saved_by_then = write.count_saved()
        reply
      },
      () => write.send(left),
    )

    expect signed_out.status() == 204 and is_signed_in(here) and not is_signed_in(left)
    expect write.count_saved() == saved_by_then and write.count_shown(here) == saved_by_then
    if saved_by_then == saved_before + 1 {
      expect written.status() == write.success and lead != leads.first()
    } else {
      expect written.status() == 401 and lead != leads.last()
    }
  })
}

test "a host that I left saves no run once I've been told that it's signed out" {
  set_time_limit(120s)
  race_signing_out_against(:record)
}

test "a host that I left makes no dataset once I've been told that it's signed out" {
  set_time_limit(120s)
  race_signing_out_against(:make_dataset)
}

test "a host that I left withdraws no run once I've been told that it's signed out" {
  set_time_limit(120s)
  race_signing_out_against(:withdraw)
}

test "of two hosts that sign each other out, one stays signed in, whichever starts first" {
  lead = each(leads)
  with_server(() => {
    (one, other) = (sign_in("root"), sign_in("root"))
    replies =
      race(lead, () => one.delete("/sessions/others"), () => other.delete("/sessions/others"))
    statuses = (replies.0.status(), replies.1.status())
    expect statuses is (204, 401) | (401, 204)
    expect (is_signed_in(one), is_signed_in(other)) == (statuses.0 == 204, statuses.1 == 204)
  })
}

test "a request that's still arriving from a host that I sign out does nothing" {
  // If a small body takes 5 s, the library refuses it before its handler starts, and with 503.
  invitation = with_admin_password(`{"name":"eve","role":"admin"}`, password_of("root"))
  (path, body, sending_time, refusal) = each(
    ("/runs", run_json(["0+512"]), 5s, 401),
    ("/members", invitation, 2s, 401),
    ("/members", invitation, 5s, 503),
    ("/password", password_change, 2s, 401),
    ("/password", password_change, 5s, 503),
  )
  with_server(() => {
    (here, left) = (sign_in("root"), sign_in("root").with_slow_body(sending_time))
    (signed_out, late) =
      race(1s, () => here.delete("/sessions/others"), () => left.post(path, body))
    expect signed_out.status() == 204 and late.status() == refusal
    expect count_saved_runs() == 0 and here.get("/members").int_at("items.size") == 1
    expect try_sign_in("root", password_of("root")).status() == 201
  })
}

test "once signing out elsewhere is confirmed it holds, whatever fails" {
  set_time_limit(120s)
  with_server(() => {
    (here, left) = (sign_in("root"), sign_in("root"))
    reply = simulate(() => here.delete("/sessions/others"))
    expect becomes_true(1m, () => here.get("/sessions").end is :status(200))
    if reply.end is :status(204) { expect not is_signed_in(left) }
  })
}

// ## With a sign-in

fn try_sign_in_with(sign_out_others: Str, name: Str, password: Str) -> Reply {
  login = json.object().put("name", name).put("password", password).finish()
  anonymous().post("/sessions", "{login.trim_suffix("}")},\"sign_out_others\":{sign_out_others}}")
}

fn sign_in_alone(name: Str) -> Reply { try_sign_in_with("true", name, password_of(name)) }

// Sends a request again and again until `end`. Returns when each was sent, and its status.
fn keep_sending(end: MonotonicTime, send: fn() -> Reply) -> List<(MonotonicTime, Int)> {
  var sent = List<(MonotonicTime, Int)>()
  while Clock.monotonic() < end {
    sent.push((Clock.monotonic(), send().status()))
    wait(40ms)
  }

  sent
}

test "I sign out a host that keeps signing me out and guessing my password, at the first try" {
  with_server(() => {
    (left, bo) = (add_member("ann"), add_member("bo"))
    end = Clock.monotonic() + 2s
    ((signed_in, answered_at), sign_outs, guesses) = tasks.all(
      () => {
        wait(1s)
        (sign_in_alone("ann"), Clock.monotonic())
      },
      () => keep_sending(end, () => left.delete("/sessions/others")),
      // Two guesses can wait their turn, so it takes a third to get 429.
      () => tasks
        .map_index(3, _ => {
          keep_sending(end, () => PasswordRoute.change_password.send(left, "", wrong_password))
        })
        .flat_map(it => it),
    )

    expect signed_in.status() == 201
    expect guesses.any(((at, status)) => at < answered_at and status == 429)
    later = (sign_outs + guesses).filter(((at, _)) => at > answered_at)
    expect not later.is_empty() and later.all(((_, status)) => status == 401)

    sessions = as_user("ann").with_login(signed_in).get("/sessions")
    expect sessions.int_at("items.size") == 1 and sessions.json_at("items.0.is_current") == "true"
    expect is_signed_in(bo)
  })
}

test "a sign-in ends no session if it's refused, or doesn't ask to" {
  with_server(() => {
    first = add_member("ann")
    expect is_refused(try_sign_in_with("true", "ann", wrong_password), 401, "bad_password")
    for malformed in [`"yes"`, "1", "null"] {
      expect try_sign_in_with(malformed, "ann", password_of("ann")).status() == 400
    }

    second = try_sign_in_with("false", "ann", password_of("ann"))
    expect second.status() == 201
    for host in [first, as_user("ann").with_login(second), sign_in("ann")] {
      expect host.get("/sessions").int_at("items.size") == 3
    }
  })
}

test "a sign-in that ends a member's other sessions changes nothing else about anyone" {
  with_server(() => {
    root = sign_in("root")
    for (name, role) in [("rae", Role.reviewer), ("ann", :member), ("bo", :member)] {
      _ = add_member(name, role)
    }

    roster = root.get("/members").body
    ann = as_user("ann").with_login(sign_in_alone("ann"))
    expect ann.get("/comparison").status() == 403 and ann.get("/members").status() == 403
    expect root.get("/members").body == roster
    expect try_sign_in("ann", password_of("ann")).status() == 201
  })
}

// What a host can do with an admin's session, but not their password.
type Misdeed = sign_out_others | sign_out | guess(PasswordRoute) | record | withdraw | make | export

fn Misdeed.send(self, left: TestClient, sending_time: Duration) -> Reply {
  sender = left.with_slow_body(sending_time)
  match self {
    :sign_out_others => left.delete("/sessions/others")
    :sign_out => left.delete("/sessions/current")
    :guess(route) => route.send(sender, "/members/nobody", wrong_password)
    :record => sender.post("/runs", run_json(["0+512"]))
    :withdraw => withdraw(sender, 1)
    :make => make_dataset(sender, "x")
    :export => left.get("/runs.csv")
  }
}

// It's sent `count` times at once, `at` steps of 5 ms after the start. I sign in at the 40th.
data Salvo { misdeed: Misdeed, count: Burst, at: SalvoTime, has_slow_body: Bool }

type SalvoTime = Int where 0 <= it <= 100
type Salvos = List<Salvo> where it.size <= 6

test "whatever a left host does with its session, my password signs it out and me in" (
  salvos: Salvos,
) {
  set_time_limit(120s)
  with_server(() => {
    left = sign_in("root")
    _ = record(left, run_json(["0+512"]))
    sent = salvos.flat_map(salvo => List.filled(salvo.count, salvo))

    set_peer("sql", :slow(10ms))
    ((signed_in, saved_by_then), _) = tasks.all(
      () => {
        wait(200ms)
        (sign_in_alone("root"), count_saved_rows())
      },
      () => tasks.map_index(sent.size, i => {
        wait(5ms * sent[i].at)
        sent[i].misdeed.send(left, if sent[i].has_slow_body { 2s } else { 0s })
      }),
    )

    expect signed_in.status() == 201 and not is_signed_in(left)
    expect as_user("root").with_login(signed_in).get("/sessions").int_at("items.size") == 1
    expect count_saved_rows() == saved_by_then
  })
}

fn count_saved_rows() -> Int {
  test_db.read_rows().count(row => row.table is "run" | "withdrawal" | "dataset")
}

test "once a sign-in that signs out the others is confirmed it holds, whatever fails" {
  set_time_limit(120s)
  with_server(() => {
    left = sign_in("root")
    reply = simulate(() => sign_in_alone("root"))
    expect becomes_true(1m, () => left.get("/sessions").end is :status(200 | 401))
    if reply.end is :status(201) {
      expect not is_signed_in(left) and is_signed_in(as_user("root").with_login(reply))
    }
  })
}
