// What has been seen at one point, and how long that stays true.
import ../../share/sightings { Sighting }

pub const silence_limit = 12h

pub type History { pub readonly sightings: List<Sighting> }
  claim are_in_order(@sightings)

pub spec fn are_in_order(sightings: [Sighting]) -> Bool {
  every later in 0..sightings.size {
    every earlier in 0..later { sightings[earlier].seen_at <= sightings[later].seen_at }
  }
}

// Of two sightings with the same time, the one that's given last counts as a correction.
pub fn History.new(sightings: [Sighting]) -> History {
  claim is_permutation(result.sightings, sightings)
  claim if are_in_order(sightings) { result.sightings == sightings }

  History { sightings: sightings.sorted_by(sighting => sighting.seen_at) }
}

// The last sighting that had been made by this time, however old.
pub fn History.latest(self, at: Moment) -> Sighting? {
  claim if result is some(found) { @sightings.has(found) and found.seen_at <= at }
  claim every other in @sightings {
    if other.seen_at <= at { result is some(found) and other.seen_at <= found.seen_at }
  }

  claim result == @sightings.last_where(sighting => sighting.seen_at <= at)

  made = @sightings.partition_point(sighting => sighting.seen_at <= at)
  if made == 0 { none } else { @sightings[made - 1] }
}

// What's known of the point at this time, or none if it's unknown.
pub fn History.current(self, at: Moment) -> Sighting? {
  claim (result is not none)
    == any other in @sightings { other.seen_at <= at and at - other.seen_at < 12h }
  claim result is none or result == @latest(at)

  sighting = try @latest(at)
  if at - sighting.seen_at < silence_limit { sighting } else { none }
}
