// Masses, which are whole kilograms, and how far two of them may differ.

// The upper bound is some thirty times what a loaded container may weigh.
pub type Kg = Int where 1 <= it <= 1_000_000

pub type FloorKg = Int where 0 <= it <= 1_000_000
pub type BasisPoints = Int where 0 <= it <= 10_000  // 10,000 is 100%.

pub data Tolerance { floor_kg: FloorKg, basis_points: BasisPoints }

// The largest gap that's within tolerance.
pub fn Tolerance.allowed_gap_kg(self, declared_kg: Kg) -> Int {
  claim every gap: Int { (gap <= result) == @covers(declared_kg, gap) }

  max(@floor_kg, declared_kg * @basis_points / 10_000)
}

pub fn Tolerance.allows(self, declared_kg: Kg, verified_kg: Kg) -> Bool {
  claim result
    == (@covers(declared_kg, verified_kg - declared_kg)
      and @covers(declared_kg, declared_kg - verified_kg))

  // An exact declaration is never flagged, and a box that's over twice as heavy as was declared
  // can pass only by the floor.
  claim if verified_kg == declared_kg { result }
  claim if result and verified_kg > 2 * declared_kg { verified_kg <= declared_kg + @floor_kg }

  (verified_kg - declared_kg).abs() <= @allowed_gap_kg(declared_kg)
}

// The rule with no division in it, and so no rounding to get wrong: a whole number is at most a
// fraction rounded down exactly when it's at most the fraction itself.
pub spec fn Tolerance.covers(self, declared_kg: Int, gap: Int) -> Bool {
  gap <= @floor_kg or gap * 10_000 <= declared_kg * @basis_points
}
