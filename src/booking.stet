// One booked box, from its declared mass to the shipper's answer.
import error
import json { Json }
import ./mass { Kg, Tolerance }

// The number that's painted on a box. It has one spelling, so that no box is booked twice.
pub type BoxNumber = Text
  where 1 <= it.size <= 20 and it.bytes.all(byte => byte is 'A'..='Z' | '0'..='9'),
    "must be 1 to 20 capital letters and digits"

// It keeps the tolerance that was in force, so that a new setting doesn't judge old boxes again.
pub data Weighing { verified_kg: Kg, tolerance: Tolerance, key_id: Text, at: Moment }

pub type Reason = Text where it.char_count() <= 500, "must be at most 500 characters"
pub type Answer = accepted | disputed(Reason)

// `answer` is the shipper's, about the mass in `weighing`.
pub data Booking {
  shipper_id: Text,
  declared_kg: Kg,
  weighing: Weighing? = none,
  answer: Answer? = none,
}

pub fn Booking.verified_kg(self) -> Kg? { @weighing?.verified_kg }

pub fn Booking.was_weighed_after(self, time: Moment) -> Bool {
  @weighing is some(latest) and latest.at > time
}

// What the box adds to a stack. Whether the shipper agrees with it makes no difference.
pub fn Booking.counted_kg(self) -> Kg {
  claim if @weighing is some(latest) {
    result == latest.verified_kg
  } else {
    result == @declared_kg
  }

  @verified_kg() else @declared_kg
}

pub type Status = awaiting_weighing | within_tolerance | out_of_tolerance | accepted | disputed
pub Status is Json

pub fn Booking.status(self) -> Status {
  claim (result is :awaiting_weighing) == (@weighing is none)
  claim if @weighing is some(latest) {
    (result is :within_tolerance)
      == latest.tolerance.covers(@declared_kg, (latest.verified_kg - @declared_kg).abs())
  }

  claim if result is :accepted { @answer is some(:accepted) }
  claim if result is :disputed { @answer is some(:disputed(_)) }
  claim if result is :out_of_tolerance { @answer is none }

  weighing = @weighing else return :awaiting_weighing
  if weighing.tolerance.allows(@declared_kg, weighing.verified_kg) { return :within_tolerance }

  match @answer {
    none => :out_of_tolerance
    some(:accepted) => :accepted
    some(:disputed(_)) => :disputed
  }
}

// A box that's held may be stowed, but may not sail.
pub fn Booking.is_held(self) -> Bool {
  claim result
    == not (@weighing is some(latest)
      and (latest.tolerance.covers(@declared_kg, (latest.verified_kg - @declared_kg).abs())
        or @answer is some(:accepted)))

  match @status() {
    :awaiting_weighing | :out_of_tolerance | :disputed => true
    :within_tolerance | :accepted => false
  }
}

// An answer is about one mass, so a weighing that finds another one ends it.
pub fn Booking.weigh(edit self, take weighing: Weighing) {
  if @verified_kg() != some(weighing.verified_kg) { @answer = none }
  @weighing = weighing
}

// The shipper names the mass that they're answering for, since the box may have been weighed again
// since they looked. A dispute can be reworded or given up, but an acceptance is final.
pub fn Booking.give_answer(edit self, named_kg: Kg, take answer: Answer) {
  claim succeeds
    == ((old self).verified_kg() == some(named_kg)
      and (old self).status() is :out_of_tolerance | :disputed)
  claim self == if succeeds { Booking { ..old self, answer: old answer } } else { old self }

  match @status() {
    :awaiting_weighing => fail error.conflict("the box hasn't been weighed", code: "not_weighed")
    :within_tolerance => fail error.conflict("there's nothing to answer", code: "within_tolerance")
    :accepted => fail error.conflict("the mass has been accepted", code: "already_accepted")
    :out_of_tolerance | :disputed => {}
  }

  if @verified_kg() != some(named_kg) {
    fail error.conflict("that isn't the box's latest verified mass", code: "other_mass")
  }

  @answer = answer
}
