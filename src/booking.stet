// One booked box, from its declared mass to the shipper's answer.
import json { Json }
import ./mass { Kg, Tolerance }

// The number that's painted on a box. It has one spelling, so that no box is booked twice.
pub type BoxNumber = Text
  where 1 <= it.size <= 20 and it.bytes.all(byte => byte is 'A'..='Z' | '0'..='9'),
    "must be 1 to 20 capital letters and digits"

// It keeps the tolerance that was in force, so that a new setting doesn't judge old boxes again.
pub data Weighing { verified_kg: Kg, tolerance: Tolerance, key_id: Text, at: Moment }

pub data Booking { shipper_id: Text, declared_kg: Kg, weighing: Weighing? = none }

pub type Status = awaiting_weighing | within_tolerance | out_of_tolerance
pub Status is Json

pub fn Booking.status(self) -> Status {
  claim (result is :awaiting_weighing) == (@weighing is none)
  claim if @weighing is some(latest) {
    (result is :within_tolerance)
      == latest.tolerance.covers(@declared_kg, (latest.verified_kg - @declared_kg).abs())
  }

  weighing = @weighing else return :awaiting_weighing
  if weighing.tolerance.allows(@declared_kg, weighing.verified_kg) { return :within_tolerance }
  :out_of_tolerance
}

pub fn Booking.weigh(edit self, take weighing: Weighing) { @weighing = weighing }
