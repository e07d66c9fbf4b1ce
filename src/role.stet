// The kinds of caller. The routes and `State.rules` both call these functions, so only their own
// claims would show a proof that one is wrong.
import server/saved_state { Tx }

// The members' roles. Each includes those below it.
pub const shipper = 0
pub const planner = 1
pub const admin = 2

// The library gives role 0 to each new member and to each key, so that has to be below a planner's.
claim shipper == 0 and shipper < planner < admin

// server/api_keys names a caller "key:" and the id of their key, and only weighbridges have keys.
const key_prefix = "key:"

// Returns the id of a weighbridge's key, or none for any other caller.
pub fn weighbridge_key(user_id: Str) -> Str? {
  claim (result is not none) == user_id.starts_with("key:")

  user_id.strip_prefix(key_prefix)
}

// Whether a change is made by a member who has shown that their address is theirs.
pub fn has_confirmed_address(tx: Tx) -> Bool {
  claim result == (tx.members.get(tx.user_id)?.unconfirmed == some(false))

  is_confirmed(tx, tx.user_id)
}

pub fn is_confirmed(tx: Tx, member_id: Str) -> Bool {
  claim result == (tx.members.get(member_id)?.unconfirmed == some(false))

  tx.members.get(member_id) is some(member) and not member.unconfirmed
}

// Whether a change is made by a member whom the admin has barred. The library calls that disabled.
pub fn is_barred(tx: Tx) -> Bool { tx.members.get(tx.user_id)?.disabled == some(true) }
