import ../../share/sightings { Ice, Water }

pub fn hour(number: Int) -> Moment { Moment.epoch() + 1h * number }

pub fn seen(at_hour: Int, water: Water, ice: Ice = :solid) -> Sighting {
  Sighting { seen_at: hour(at_hour), ice, water }
}

test "a sighting counts from when it was made, until exactly twelve hours later" {
  history = History([seen(1, :rising)])
  expect history.current(hour(1) - 1ms) is none
  expect history.current(each(hour(1), hour(13) - 1ms)) == seen(1, :rising)
  expect history.current(hour(13)) is none
  expect history.latest(hour(13)) == seen(1, :rising)
}

test "a late report doesn't replace a later sighting, but a correction does" {
  expect History([seen(5, :falling), seen(2, :rising)]).current(hour(6))?.water == :falling
  expect History([seen(5, :falling), seen(5, :rising)]).current(hour(6))?.water == :rising
}

expect History([]).current(hour(0)) is none
