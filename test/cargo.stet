// The boxes of a large plan, and how the scripts book and stow them.
import web
import ./api { bookings_per_shipper }
import ./built { in_parallel }

// The limits on one plan.
pub const most_stacks = 5_000
const most_boxes_per_stack = 50

// Which boxes share a stack. Numbers that are far apart, as on a real ship, make a sailing slower.
pub type Layout = consecutive | far_apart

// A box's number is `prefix` and its position, and a stack's name is its position. Each position is
// padded with zeros to its count of digits.
pub data Cargo {
  stack_count: Int,
  boxes_per_stack: Int = most_boxes_per_stack,
  stacks_per_box: Int = 1,
  layout: Layout = :consecutive,
  box_kg: Int = 10_000,
  prefix: Text = "MSCU",
  box_digits: Int = 7,
  stack_digits: Int = 1,
}

pub fn Cargo.box_count(self) -> Int { @stack_count * @boxes_per_stack / @stacks_per_box }

pub fn Cargo.number(self, box: Int) -> Text { "{@prefix}{box.zero_pad(@box_digits)}" }

pub fn Cargo.stack_name(self, stack: Int) -> Text { stack.zero_pad(@stack_digits) }

// Each stack is exactly at its limit.
pub fn Cargo.limit_kg(self) -> Int { @boxes_per_stack * @box_kg }

fn Cargo.boxes_in(self, stack: Int) -> List<Text> {
  List.filled_by(@boxes_per_stack, tier => {
    slot = match @layout {
      :consecutive => stack * @boxes_per_stack + tier
      :far_apart => tier * @stack_count + stack
    }

    @number(slot % @box_count())
  })
}

// Books the boxes from `first` on, until the shipper's quota is full. If there's a `bridge`, it
// weighs each as declared.
pub fn Cargo.book(self, shipper: web.Client, bridge: read web.Client? = none, first: Int = 0) {
  in_parallel(min(@box_count() - first, bookings_per_shipper), i => {
    number = @number(first + i)
    api.book(shipper, number, @box_kg)
    if bridge is some(device) { api.weigh(device, number, @box_kg) }
  })
}

// Books them all, by as many new shippers as that takes. Each is called `name` and their position.
pub fn Cargo.book_by_new_shippers(self, name: Str, bridge: read web.Client? = none) {
  for i in 0..@box_count().ceil_div(bookings_per_shipper) {
    @book(built.sign_up("{name}{i}"), bridge, first: i * bookings_per_shipper)
  }
}

// Stows the boxes in a new plan, and returns its id.
pub fn Cargo.stow(self, planner: web.Client, vessel: Str = "Aurora") -> Text {
  id = api.new_plan(planner, vessel)
  in_parallel(@stack_count, stack => {
    api.put_stack(planner, id, @stack_name(stack), @limit_kg(), @boxes_in(stack))
  })

  id
}
