// Where a message goes when its own place is out of sight.

// A stretch of the window, in pixels from its top.
pub data Band { top: Int, bottom: Int }

// Returns the top of a message that's this tall. It goes next to the ice, and above it if it can,
// since toasts come at the window's foot.
pub fn perch_for(height: Int, ice: Band, window_height: Int) -> Int {
  require 0 <= height and ice.top <= ice.bottom

  // All of it is in sight.
  claim if height <= window_height { 0 <= result and result + height <= window_height }

  // It covers no ice, if the window has any place where it wouldn't.
  claim every top in 0..=window_height - height {
    if is_clear(top, height, ice) { is_clear(result, height, ice) }
  }

  is_above = ice.top >= min(height, window_height - ice.bottom)
  beside_ice = if is_above { ice.top - height } else { ice.bottom }
  max(0, min(beside_ice, window_height - height))
}

spec fn is_clear(top: Int, height: Int, ice: Band) -> Bool {
  top + height <= ice.top or top >= ice.bottom
}

expect perch_for(40, Band { top: 130, bottom: 350 }, 360) == 90
expect perch_for(40, Band { top: 30, bottom: 250 }, 360) == 250

// With no room on either side, it covers as little as it can.
expect perch_for(40, Band { top: 30, bottom: 350 }, 360) == 0
expect perch_for(40, Band { top: 10, bottom: 330 }, 360) == 320
