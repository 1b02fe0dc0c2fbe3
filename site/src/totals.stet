// The figures that sum up a review.
import ../../share/matching { Shortages }
import ../../share/weights { Kg }

pub fn missing(left: Shortages) -> Kg { left.values().sum(it => max(0, it.missing)) }
pub fn surplus(left: Shortages) -> Kg { left.values().sum(it => max(0, -it.missing)) }

// This rounds down, so that 100% always means all of it.
pub fn percent(part: Kg, whole: Kg) -> Int {
  if whole <= 0 { 0 } else { min(part, whole).units * 100 / whole.units }
}

expect percent(99.9, 100) == 99 and percent(6, 5) == 100 and percent(0, 0) == 0
