// What the library doesn't keep about the codes with which people join.
import error
import server/db { Tx }
import server/row
import ./access

// The library takes anyone with no password for a newcomer, so this refuses a member who's only
// waiting to replace theirs.
pub fn note_invitation(edit tx: Tx, member_id: Str) {
  has_joined = row.required(tx.execute_one<Bool>("""
    insert into {access.member_codes()} (member_id, has_joined) values ({member_id}, false)
    on conflict (member_id) do update set has_joined = member_code.has_joined
    returning has_joined
    """))
  if has_joined { fail error.conflict(code: "taken") }
}

// A member who has no row was never invited, as the first admin wasn't, and counts as having
// joined.
pub fn note_replacement(edit tx: Tx, member_id: Str) {
  tx.execute("""
    insert into {access.member_codes()} (member_id, has_joined) values ({member_id}, true)
    on conflict (member_id) do nothing
    """)
}

pub fn note_use(edit tx: Tx, member_id: Str) {
  tx.execute("update {access.member_codes()} set has_joined = true where member_id = {member_id}")
}
