// What a name, or a reason, may be.
import server/account

// Runs are compared by this name, so two that look the same shouldn't differ by a hidden character.
pub type Device = Text
  where 1 <= it.char_count() <= 200 and account.is_visible_name(it),
    "needs 1 to 200 visible characters, with no space at either end"

// Why a run was withdrawn, or excluded from a dataset. It follows the same rules.
pub type Reason = Device

pub type DatasetName = Text
  where 1 <= it.size <= 64 and it.bytes.all(byte => byte is 'a'..='z' | '0'..='9' | '-'),
    "needs 1 to 64 of a-z, 0-9 and -"

// This is looser than the rule that members join by, so that it never refuses one of their names.
pub type MemberName = Text
  where 1 <= it.size <= 1024 and not it.bytes.any(byte => byte is 0..=31 | 127),
    "isn't a name that a member could have"
