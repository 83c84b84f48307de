// Where things go in the diagram. Across is in percent, so that it fits any screen, and down is in
// pixels, so that the points' names stay readable.
import ../../share/places { Mile }

pub const top_margin = 44.0
const river_height = 380.0
const least_gap = 30.0

// How far down each point's lane is. That's to scale, except where two names would overlap.
pub fn lane_heights(miles: [Mile]) -> List<F64> {
  if miles.is_empty() { return [] }
  length = F64((miles[miles.size - 1] - miles[0]).units)
  var heights: List<F64> = [top_margin]
  for i in 1..miles.size {
    gap = F64((miles[i] - miles[i - 1]).units) / length * river_height
    heights.push(heights[i - 1] + max(gap, least_gap).round())
  }

  heights
}

pub data TimeScale { start: Moment, end: Moment }

// A time that's off the diagram goes to its edge.
pub fn TimeScale.percent(self, at: Moment) -> F64 {
  share = (at - @start).float_seconds() / (@end - @start).float_seconds()
  (share.clamp(0.0, 1.0) * 10_000.0).round() / 100.0
}

expect lane_heights([7]) == [44.0]
expect lane_heights([100, 125, 200]) == [44.0, 139.0, 424.0]
expect lane_heights([0, 1, 380]) == [44.0, 74.0, 453.0]
