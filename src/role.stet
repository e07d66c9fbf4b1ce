// The members' roles. Each includes those below it, and a shipper's is 0.
pub const planner = 1
pub const admin = 2
