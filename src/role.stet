// The kinds of caller.
import server/saved_state { Tx }

// The members' roles. Each includes those below it.
pub const shipper = 0
pub const planner = 1
pub const admin = 2

// server/api_keys names a caller "key:" and the id of their key, and only weighbridges have keys.
const key_prefix = "key:"

// Returns the id of a weighbridge's key, or none for any other caller.
pub fn weighbridge_key(user_id: Str) -> Str? { user_id.strip_prefix(key_prefix) }

// Whether a change is made by a member who has shown that their address is theirs.
pub fn has_confirmed_address(tx: Tx) -> Bool {
  tx.members.get(tx.user_id) is some(member) and not member.unconfirmed
}
