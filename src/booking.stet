// One booked box, from its declared mass to the shipper's answer.
import ./mass { Kg }

// The number that's painted on a box. It has one spelling, so that no box is booked twice.
pub type BoxNumber = Text
  where 1 <= it.size <= 20 and it.bytes.all(byte => byte is 'A'..='Z' | '0'..='9'),
    "must be 1 to 20 capital letters and digits"

pub data Booking { shipper_id: Text, declared_kg: Kg }
