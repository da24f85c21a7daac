// Generated withdrawals, against a plain model.
import server/test_db
import /src/main { with_server }
import /src/names
import ./helpers/people { password_of }
import ./helpers/replies { is_bad_password, is_refused, needs_password }
import ./helpers/reviews { comparison, exported }
import ./helpers/runs { Lab, set_up_lab, withdraw }

with main

type Withdrawer = ann | bo | rae | root

// The lab has no runs after 6.
type RunId = Int where 1 <= it <= 9

// Each attempt may send anyone's password, or none.
type Attempts = List<(Withdrawer, RunId, names.Reason, Withdrawer?)> where it.size <= 10

test "each withdrawal gets a plain model's answer, and changes only what the model does" (
  attempts: Attempts,
) {
  set_time_limit(120s)
  with_server(() => {
    Lab { root, rae, ann, bo, .. } = set_up_lab()
    owners: List<Withdrawer> = [:ann, :ann, :bo, :bo, :ann, :bo]
    var shown = List.filled_by(6, at => root.get("/runs/{at + 1}").body)
    var counted = exported(root)[1..].map(row => row)
    recorded = test_db.rows("select * from run order by id")

    for (who, id, reason, password_owner) in attempts {
      password = password_owner.map(owner => password_of(owner.name))
      reply = withdraw([ann, bo, rae, root][Int(who)], id, reason, password)
      if password_owner is some(owner) and owner != who {
        expect is_bad_password(reply)
      } else if id > 6 or who is :ann | :bo and who != owners[id - 1] {
        expect reply.status() == 404
      } else if who != owners[id - 1] and password is none {
        expect needs_password(reply)
      } else if not counted.any(row => row[0] == "{id}") {
        expect is_refused(reply, 409, "already_withdrawn")
      } else {
        expect reply.status() == 200 and reply.body.starts_with(shown[id - 1].trim_suffix("}"))
        expect reply.text_at("withdrawal.by") == who.name
        expect reply.text_at("withdrawal.reason") == reason
        shown[id - 1] = reply.body
        counted.retain(row => row[0] != "{id}")
      }
    }

    expect root.get("/runs").body.contains("[{shown.reversed().join(",")}]")
    expect test_db.rows("select * from run order by id") == recorded
    expect exported(root)[1..] == counted

    rows = comparison(root)
    groups = counted.chunks_by(row => "{row[3]},{row[4]}").list()
    expect rows.size == groups.size
    for at, group in groups {
      expect rows[at].starts_with("{group[0][3]},{group[0][4]},{group.size},")
    }
  })
}
