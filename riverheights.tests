// These two tests need to know how the work is shared among cores. Those that need only the public
// interface are in tests/, with a file for each topic.

import random
import ./tests/helpers/plain { plain_percentile, sorted_readings }
import ./tests/helpers/records { as_slots, hourly, minutes, sample_heights }

test "the extremes are found in whichever core's part they are" {
  var heights = List.filled(2 * heights_per_core + 1, 5)
  at = each(0, heights_per_core - 1, heights_per_core, 2 * heights_per_core - 1)
  (heights[at], heights[at + 1]) = each((-3, 9), (9, -3))
  expect extremes(heights) == (-3, 9)
}

test "many queries at once get their own answers, in order" {
  heights = sample_heights().first_items(each(0, 1, 40))
  count = each(0, 1, wavelet.batch_size, wavelet.batch_size + 1, queries_per_core + 100)
  var rng = random.new(count)

  // About a quarter of these periods have no readings.
  queries = List.filled_by(count, _ => Query {
    period: minutes(rng.between(-300, 1800), rng.between(0, 2700)),
    percent: Percent.units(rng.below(100_000_001)),
  })

  slots = as_slots(heights)
  expected =
    queries.map(query => plain_percentile(sorted_readings(slots, query.period), query.percent))
  expect open(hourly(heights)).percentiles(queries) == expected
}
