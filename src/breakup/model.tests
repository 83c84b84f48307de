// A slow model of the marks, written from the rules in README.md and NOTES.md. It looks at every
// stretch in every hour, and shares no code with the app.
import ../../share/sightings { Sighting, Water }
import ./history { seen }

pub data ModelReport { point: Int, hour: Int, water: Water }

// What a test draws for each report on a river of five points.
pub data Step { point: u8, pause: u8, water: Water }

// The hours between one report and the next. Most overlap, and some fall right on a limit.
const pauses = [0, 0, 1, 1, 5, 7, 11, 12, 13, 40, 72, 84]

pub fn reports_for(steps: [Step]) -> List<ModelReport> {
  var sent = List<ModelReport>(), hour = 0
  for step in steps {
    hour += pauses[step.pause % pauses.size]
    sent.push(ModelReport { point: step.point % 5, hour, water: step.water })
  }

  sent
}

// Busy reports settle every mark long before its fourteenth day. So this draws a jam of which one
// end goes on reporting, and only a few other reports.
pub data LongJam { is_watched_from_above: Bool, pace: u8, others: [(u8, u8, Water); 3] }

pub fn LongJam.reports(self) -> List<ModelReport> {
  above = ModelReport { point: 1, hour: 0, water: :rising }
  below = ModelReport { point: 3, hour: 0, water: :falling }
  watcher = if @is_watched_from_above { above } else { below }
  apart = [11, 12, 40, 83, 84, 85][@pace % 6]
  [above, below]
    + List.filled_by(400 / apart, turn => ModelReport { ..watcher, hour: (turn + 1) * apart })
    + @others.map(((point, time, water)) => ModelReport {
      point: point % 5,
      hour: 2 * Int(time),
      water,
    })
}

pub fn by_point(sent: [ModelReport]) -> List<List<Sighting>> {
  var points = List.filled(5, List<Sighting>())
  for report in sent { points[report.point].push(seen(report.hour, report.water)) }
  points
}

// Describes the marks in each hour from 0 on, given the reports in the order that they were sent.
// "1-2" is a possible jam, and "1-2?" is one that isn't ruled out.
pub fn hourly_marks(sent: [ModelReport], points: Size, last_hour: Int) -> List<List<Text>> {
  var described = List<List<Text>>(), last_confirmed = Map<(Int, Int), Int>()
  for hour in 0..=last_hour {
    waters = List.filled_by(points, point => water_at(sent, point, hour))
    last_confirmed = an_hour_on(last_confirmed, waters, hour)
    last_confirmed.retain(((upper, lower), _) => was_watched(sent, upper, lower, hour))
    described.push(shown(last_confirmed, waters, hour))
  }

  described
}

// "1-3" says that the water is rising at point 1, and that there's no word from 2 or 3.
pub fn notices_at(sent: [ModelReport], points: Size, hour: Int) -> List<Text> {
  marks = hourly_marks(sent, points, hour)[hour]
  var described = List<Text>()
  for point in 0..points {
    var last = point
    while last + 1 < points and water_at(sent, last + 1, hour) is none { last += 1 }

    // A mark is described as "1-2", with one digit for each end.
    is_marked = marks.any(it => Int(it[0] - '0') <= point and point + 1 <= Int(it[2] - '0'))
    if water_at(sent, point, hour) == :rising and last > point and not is_marked {
      described.push("{point}-{last}")
    }
  }

  described
}

pub fn water_at(sent: [ModelReport], point: Int, hour: Int) -> Water? {
  for age in 0..12 {
    report = sent.last_where(it => it.point == point and it.hour == hour - age) else continue
    return report.water
  }

  none
}

// Either point was known in this hour, or at some time in the three days before it.
fn was_watched(sent: [ModelReport], upper: Int, lower: Int, hour: Int) -> Bool {
  sent.any(it => (it.point == upper or it.point == lower) and 0 <= hour - it.hour < 12 + 72)
}

// Each stretch that's suspected, with the last hour in which reports confirmed it.
fn an_hour_on(before: Map<(Int, Int), Int>, waters: [Water?], hour: Int) -> Map<(Int, Int), Int> {
  var after = Map<(Int, Int), Int>()
  for upper in 0..waters.size {
    for lower in upper + 1..waters.size {
      if waters[upper + 1..lower].any(water => water is not none) { continue }
      ends = (waters[upper], waters[lower])
      if ends is (some(:rising), some(:falling)) { after[(upper, lower)] = hour }
      for (old_upper, old_lower), confirmed in before {
        is_inherited = match ends {
          (none, none) => (upper, lower) == (old_upper, old_lower)
          (none, some(:falling)) => upper == old_upper and lower <= old_lower
          (some(:rising), none) => upper >= old_upper and lower == old_lower
          else => false
        }

        if is_inherited and hour - confirmed <= 14 * 24 {
          after[(upper, lower)] = max(confirmed, after.get((upper, lower)) else confirmed)
        }
      }
    }
  }

  after
}

fn shown(last_confirmed: Map<(Int, Int), Int>, waters: [Water?], hour: Int) -> List<Text> {
  var stretches = Set<Text>()
  for (upper, lower), _ in last_confirmed {
    top = waters[..upper + 1].find_last_where(water => water is not none) else 0
    bottom = waters[lower..].find_where(water => water is not none).map(i => lower + i)
      else waters.size - 1
    doubt = if last_confirmed.get((top, bottom)) == hour { "" } else { "?" }
    stretches.add("{top}-{bottom}{doubt}")
  }

  stretches.map(it => it).sorted()
}
