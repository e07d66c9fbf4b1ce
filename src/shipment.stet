// The record of one box on one sailing.
import ./booking { Booking }

// `booking` is as it was at the sailing, and `was_confirmed` is about its shipper's address. The
// vessel and the time are the plan's, which never changes again.
pub data Shipment { booking: Booking, was_confirmed: Bool, plan_id: Text, stack: Text }

// A sailing's rank, and a box's number. A shipper can read this in a page's cursor, so it mustn't
// name the plan or count sailings.
pub type ShipmentKey = (Int, Text)

// What a list of records is narrowed to. A record has to match each field that's given.
pub data Filter { number: Text?, vessel: Text?, plan_id: Text?, stack: Text? }

// A later sailing has a lower rank, so that its records come first.
pub fn rank(sailed_at: Moment) -> Int { -sailed_at.micros() }

claim every one: Moment, other: Moment { (rank(one) < rank(other)) == (one > other) }
