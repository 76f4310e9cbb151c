// A made-up river, for the demo and the full-size test.

import math { tau }
import random

// Returns heights in millimeters. The river is high in late winter, rises sharply after a storm and
// then drains slowly, and its gauge is a little noisy.
pub fn made_up_heights(count: Size, step: Duration) -> List<Int> {
  days_per_step = step.float_seconds() / 86_400.0
  left_after_step = (-days_per_step / 6.0).exp()
  var rng = random.new(1927), flood = 0.0, heights = List<Int>()
  for i in 0..count {
    wetness = 1.0 + ((F64(i) * days_per_step - 45.0) / 365.2425 * tau).cos()
    flood *= left_after_step
    if rng.chance(days_per_step * (0.02 + 0.04 * wetness)) {
      flood -= 700.0 * (1.0 - rng.float()).ln()
    }

    height = (600.0 + 400.0 * wetness + flood).to_int() else panic("a height is finite")
    heights.push(height + rng.below(20))
  }

  heights
}
