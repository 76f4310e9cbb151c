// Opens a file and asks one question. The answer is in tuples, which keep a case on one line.

import riverheights { Coverage, Exceedance, Percent, Period, open }

pub fn coverage_in(file: List<u8>, period: Period) -> (Int, Int, Int) {
  Coverage { real, missing, outside } = open(file).coverage(period)
  (real, missing, outside)
}

pub fn gaps_in(file: List<u8>, period: Period) -> List<(Int, Int)> {
  open(file).gaps(period).map(gap => (gap.position, gap.slots))
}

pub fn exceedance_in(
  file: List<u8>,
  period: Period,
  height: Int,
  least_coverage: Percent = 0,
) -> (Int, Int, Percent)? {
  Exceedance { above, at_or_below, share_above } =
    try open(file).exceedance(period, height, least_coverage)
  (above, at_or_below, share_above)
}
