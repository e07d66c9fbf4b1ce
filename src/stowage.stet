// A vessel's stow plan, and its stacks.
import unicode
import ./mass { Kg }

pub type Vessel = Text
  where not unicode.trim(it).is_empty() and it.char_count() <= 100, "must be 1 to 100 characters"

// `revision` rises with each change to the plan or its stacks, which is how a watcher notices one.
// `held_count` is kept so that showing a plan needn't visit its boxes. A plan that was saved before
// there were holds has none until it's next accepted, so read it by `holds.count`.
pub data Plan {
  vessel: Vessel,
  is_accepted: Bool = false,
  revision: Int = 0,
  held_count: Int? = none,
  sailed_at: Moment? = none,
}

pub type StackName = Text
  where 1 <= it.size <= 40
    and it.bytes.all(byte => byte.is_letter() or byte.is_digit() or byte == '-')

pub const max_boxes_per_stack = 50
pub type LimitKg = Int where 0 <= it <= 100_000_000

// A box in a stack. `kg` is a copy of its booking's `counted_kg`, so that a stack's own row says
// whether it fails, and the failing ones can be indexed. `State.rules` keeps the copy true.
pub data Slot { number: Text, kg: Kg }

// `sailed_at` is its plan's. From then on its numbers stand for records, and not for bookings.
pub data Stack { limit_kg: LimitKg, slots: List<Slot>, sailed_at: Moment? = none }
  where slots.size <= max_boxes_per_stack

pub fn Stack.mass_kg(self) -> Int { @slots.sum(slot => slot.kg) }

pub fn Stack.is_failing(self) -> Bool { @mass_kg() > @limit_kg }

pub spec fn Stack.has_box(self, number: Str) -> Bool {
  any slot in @slots { slot.number == number }
}

// Whether the two have the same limit and the same boxes in the same order, whatever their masses.
pub fn Stack.is_stowed_as(self, other: Stack) -> Bool {
  @limit_kg == other.limit_kg
    and @sailed_at == other.sailed_at
    and @slots.size == other.slots.size
    and every at in 0..@slots.size { @slots[at].number == other.slots[at].number }
}

pub fn Stack.recount(edit self, number: Str, kg: Kg) {
  claim @limit_kg == old @limit_kg and @sailed_at == old @sailed_at
  claim @slots
    == (old @slots).map(slot => if slot.number == number { Slot { ..slot, kg } } else { slot })

  for edit slot in @slots {
    if slot.number == number { slot.kg = kg }
  }
}
