// Keeps strangers from using the memory that members need for codes, answers and new passwords.
import error
import serving
import server/http { SignedIn }
import ./access

// The library refuses a busy member's idempotency keys from 70% of the memory, and codes from 75%.
// A new password's hash has to fit under that too.
const strangers_percent = 69
const hash_bytes = 7 << 20
const page_bytes = 4096

pub fn is_full_for_strangers() -> Bool {
  serving.lasts_past(strangers_percent, hash_bytes / page_bytes)
}

pub fn is_full_for(caller: SignedIn<Text>) -> Bool {
  access.may_be_stranger(caller) and is_full_for_strangers()
}

// To a client, this is the same as the library's own refusal.
pub fn refusal() -> error.Error {
  error.with_client_message(error.new(507, code: "memory"), "there's no room to save it")
}
