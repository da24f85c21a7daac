// What the library doesn't keep about the codes with which people join: who has joined before, and
// which admin made each code that hasn't been used.
import error
import server/db { Tx }
import server/row
import ./access { Admin }

// The library takes anyone with no password for a newcomer, so this refuses a member who's only
// waiting to replace theirs.
pub fn note_invitation(edit tx: Tx, member_id: Str, by: Admin) {
  has_joined = row.required(tx.execute_one<Bool>("""
    insert into {access.member_codes()} (member_id, has_joined, made_by)
    values ({member_id}, false, {by.id()})
    on conflict (member_id) do update set made_by = excluded.made_by
    returning has_joined
    """))
  if has_joined { fail error.conflict(code: "taken") }
}

// A member who has no row, such as the first admin, counts as having joined.
pub fn note_replacement(edit tx: Tx, member_id: Str, by: Admin) {
  tx.execute("""
    insert into {access.member_codes()} (member_id, has_joined, made_by)
    values ({member_id}, true, {by.id()})
    on conflict (member_id) do update set made_by = excluded.made_by
    """)
}

pub fn note_use(edit tx: Tx, member_id: Str) {
  tx.execute("""
    update {access.member_codes()} set has_joined = true, made_by = null
    where member_id = {member_id}
    """)
}

// Returns the ids of the members whose latest code is from this admin, and who haven't used it.
pub fn unused_from(edit tx: Tx, admin_id: Str) -> List<Text> {
  tx.all<Text>(
    "select member_id from {access.member_codes()} where made_by = {admin_id} order by member_id"
  )
}
