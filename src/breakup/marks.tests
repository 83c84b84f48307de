import ../../share/sightings { Sighting }
import ./history { hour, seen }
import ./model { LongJam, ModelReport, Step }

// Describes the marks at an hour. "1-2" is a possible jam, and "1-2?" is one that isn't ruled out.
fn marks_at(at_hour: Int, points: [List<Sighting>]) -> Text {
  frames = replay(points.map(sightings => History(sightings)), hour(at_hour), hour(at_hour))
  frames[0].marks.map(describe).join(" ")
}

pub fn describe(mark: Mark) -> Text {
  doubt = if mark.suspicion.unconfirmed_since is none { "" } else { "?" }
  "{mark.bracket.upper}-{mark.bracket.lower}{doubt}"
}

test "when the lower end goes silent, the bracket reaches the next point, whatever that reports" {
  (next, expected) = each((Water.falling, "0-2"), (Water.steady, "0-2?"), (Water.rising, "0-2?"))
  points: List<List<Sighting>> = [
    [seen(0, :rising), seen(10, :rising)],
    [seen(0, :falling)],
    [seen(10, next)],
  ]
  expect marks_at(11, points) == "0-1"
  expect marks_at(12, points) == expected
}

test "when the upper end goes silent, the bracket reaches the point before" {
  expect marks_at(12, [[], [seen(9, :steady)], [seen(0, :rising)], [seen(9, :falling)]]) == "1-3?"
}

test "when everyone goes silent, the mark covers the river for three days" {
  points: List<List<Sighting>> = [[], [seen(0, :rising)], [seen(0, :falling)], []]
  expect marks_at(each(12, 83), points) == "0-3?"
  expect marks_at(84, points) == ""
}

test "a report from either end, or from between them, settles it" {
  (rose, fell) = (seen(0, :rising), seen(0, :falling))
  expect marks_at(20, [[rose, seen(20, :steady)], [], [fell]]) == ""
  expect marks_at(20, [[rose], [], [fell, seen(20, :rising)]]) == ""
  expect marks_at(20, [[rose], [seen(20, :falling)], [fell]]) == "0-1?"

  // It stays settled when that report gets old too.
  expect marks_at(each(20, 40), [[rose], [seen(20, :steady)], [fell]]) == ""
}

// The same water every six hours, from one hour through another.
fn steadily(water: Water, first: Int, last: Int) -> List<Sighting> {
  List.filled_by((last - first) / 6 + 1, turn => seen(first + 6 * turn, water))
}

test "while either end reports what it did, silence at the other clears nothing for fourteen days" {
  points = each<List<List<Sighting>>>(
    [steadily(:rising, 0, 400), [seen(0, :falling)]],
    [[seen(0, :rising)], steadily(:falling, 0, 400)],
  )
  expect marks_at(each(12, 84, 347), points) == "0-1?"
  expect marks_at(348, points) == ""
}

test "the three days are counted while both ends are unknown, and start again after a break" {
  (again, gone_at) = each((0, 180), (170, 254), (180, 264), (181, 180))
  points: List<List<Sighting>> = [
    steadily(:rising, 0, 96) + [seen(again, :rising)],
    [seen(0, :falling)],
  ]
  expect marks_at(gone_at - 1, points) == "0-1?"
  expect marks_at(each(gone_at, gone_at + 1), points) == ""
}

test "a shorter stretch rests on its own two points, within the old mark's fourteen days" {
  (last_inside, gone_at) = each((100, 184), (400, 348))
  points: List<List<Sighting>> = [
    [seen(0, :rising)],
    steadily(:falling, 100, last_inside),
    steadily(:falling, 0, 400),
  ]
  expect marks_at(100, points) == "0-1?"
  expect marks_at(gone_at - 1, points).starts_with("0-")
  expect marks_at(gone_at, points) == ""
}

test "reports from inside a silent bracket can leave a doubt at each end" {
  points: List<List<Sighting>> = [
    [seen(0, :rising)],
    [seen(80, :falling)],
    [seen(80, :rising)],
    [seen(0, :falling)],
  ]
  expect marks_at(79, points) == "0-3?"
  expect marks_at(each(80, 84, 91), points) == "0-1? 2-3?"
  expect marks_at(163, points) == "0-3?"
  expect marks_at(164, points) == ""
}

test "a jam that's confirmed again gets three more days" {
  points: List<List<Sighting>> = [
    [seen(0, :rising), seen(50, :rising)],
    [seen(0, :falling), seen(50, :falling)],
  ]
  expect marks_at(50, points) == "0-1"
  expect marks_at(each(84, 133), points) == "0-1?"
  expect marks_at(134, points) == ""
}

test "sightings that were never current together mark nothing" {
  expect marks_at(12, [[seen(12, :rising)], [seen(0, :falling)]]) == ""
}

test "a replay agrees with asking afresh at any hour" (sent: List<(u8, u8, Water)>, asked: u8) {
  var points = List.filled(4, List<Sighting>())
  for (point, at_hour, water) in sent { points[point % 4].push(seen(at_hour / 2, water)) }
  histories = points.map(sightings => History(sightings))
  frame = replay(histories, hour(0), hour(255)).last_where(it => it.at <= hour(asked)) else never
  expect frame.marks.map(describe).join(" ") == marks_at(asked, points)
}

test "a replay agrees with the model in every hour" (steps: [Step; 16], skipped: u8) {
  compare_with_model(model.reports_for(steps), skipped)
}

test "a long jam agrees with the model in every hour" (jam: LongJam, skipped: u8) {
  compare_with_model(jam.reports(), 2 * Int(skipped))
}

fn compare_with_model(sent: [ModelReport], skipped: Int) {
  (points, latest) = (model.by_point(sent), sent.map(it => it.hour).max() else never)
  (first, last) = (min(skipped, latest), latest + 90)
  frames = replay(points.map(sightings => History(sightings)), hour(first), hour(last))
  expected = model.hourly_marks(sent, points.size, last)
  for asked in first..=last {
    frame = frames.last_where(it => it.at <= hour(asked)) else never
    expect frame.marks.map(describe).sorted() == expected[asked]
  }
}
