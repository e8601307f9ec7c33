// The checks that finished lights have to pass. They see only the lights, and know nothing of how
// those were worked out.
part proofs/safety

import ./schedule { Light, greens_last, is_green, stays_clear }

// This looks ahead only from the last second of each green.
pub fn is_clear(leaving: [Light], entering: [Light], clearance: Size) -> Bool {
  require leaving.size == entering.size
  claim result == stays_clear(leaving, entering, clearance)

  cycle = leaving.size
  for second, light in leaving {
    invariant every done in 0..second { is_clear_at(leaving, entering, clearance, done) }

    if light is not :green { continue }
    reach = if leaving[(second + 1) % cycle] is :green { 0 } else { clearance }
    for later in 0..=reach {
      if entering[(second + later) % cycle] is :green {
        prove is_green(leaving, second) and is_green(entering, second + later)
        return false
      }
    }
  }

  prove every second in 0..cycle {
    every later in 0..=clearance {
      not (is_green(leaving, second) and is_green(entering, second + later))
    }
  } by {
    ends_are_enough(leaving, entering, clearance, second, later)
  }

  true
}

pub fn has_lasting_greens(lights: [Light], seconds: Size) -> Bool {
  claim result == greens_last(lights, seconds)

  for start, light in lights {
    if light is not :green or lights[(start - 1).floor_mod(lights.size)] is :green { continue }
    for later in 0..seconds {
      if lights[(start + later) % lights.size] is not :green {
        prove is_green(lights, start)
          and not is_green(lights, start - 1)
          and not is_green(lights, start + later)
        return false
      }
    }
  }

  true
}
