// Masses, which are whole kilograms.

// The upper bound is some thirty times what a loaded container may weigh.
pub type Kg = Int where 1 <= it <= 1_000_000
