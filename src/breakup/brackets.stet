// Where a jam may be. A point is known by its position, counting from the top of the river, and its
// water is none while it's unknown.
import ../../share/jam_marks { Bracket }
import ../../share/places { PointKind }
import ../../share/sightings { Water }

pub spec fn is_silent_between(waters: [Water?], upper: Int, lower: Int) -> Bool {
  every i in 0..waters.size {
    if upper < i < lower { waters[i] is none }
  }
}

// The brief's rule: water rises at one point, and falls at the next one reporting downstream.
pub spec fn suggests_jam(waters: [Water?], bracket: Bracket) -> Bool {
  bracket.lower < waters.size
    and waters[bracket.upper] == :rising
    and waters[bracket.lower] == :falling
    and is_silent_between(waters, bracket.upper, bracket.lower)
}

pub fn possible_jams(waters: [Water?]) -> List<Bracket> {
  claim every bracket: Bracket { result.has(bracket) == suggests_jam(waters, bracket) }

  var found = List<Bracket>()
  for upper, water in waters {
    invariant every bracket: Bracket {
      found.has(bracket) == (bracket.upper < upper and suggests_jam(waters, bracket))
    }

    if water != :rising { continue }
    lower = next_reporting(waters, upper) else continue
    if waters[lower] == :falling { found.push(Bracket { upper, lower }) }
  }

  found
}

pub fn next_reporting(waters: [Water?], upper: Size) -> Size? {
  for lower in upper + 1..waters.size {
    if waters[lower] is not none { return lower }
  }

  none
}

// Each silent end of `narrow` has moved out to the nearest point that's reporting, or else to the
// river's end.
pub spec fn widens_to(waters: [Water?], narrow: Bracket, wide: Bracket) -> Bool {
  wide.covers(narrow)
    and wide.lower < waters.size
    and (wide.upper == 0 or waters[wide.upper] is not none)
    and (wide.lower == waters.size - 1 or waters[wide.lower] is not none)
    and is_silent_between(waters, wide.upper, narrow.upper + 1)
    and is_silent_between(waters, narrow.lower - 1, wide.lower)
}

pub fn widened(narrow: Bracket, waters: [Water?]) -> Bracket {
  require narrow.lower < waters.size
  claim widens_to(waters, narrow, result)

  var upper = narrow.upper, lower = narrow.lower
  while upper > 0 and waters[upper] is none { upper -= 1 }
  while lower < waters.size - 1 and waters[lower] is none { lower += 1 }
  Bracket { upper, lower }
}

// The settlements that a jam would reach first. One that's at an end of the bracket is above or
// below the jam, but one that's inside could be on either side.
pub data Settlements { above: Size?, inside: List<Size>, below: Size? }

pub fn settlements_near(bracket: Bracket, kinds: [PointKind]) -> Settlements {
  require bracket.lower < kinds.size

  // No settlement is passed over for one that's farther away.
  claim every i in 0..kinds.size {
    if kinds[i] == :settlement {
      (result.above is some(above) and i <= above)
        or result.inside.has(i)
        or (result.below is some(below) and below <= i)
    }
  }

  claim if result.above is some(i) { i <= bracket.upper and kinds[i] == :settlement }
  claim every i in result.inside {
    bracket.upper < i < bracket.lower and kinds[i] == :settlement
  }

  claim if result.below is some(i) { bracket.lower <= i < kinds.size and kinds[i] == :settlement }

  var near = Settlements { above: none, inside: [], below: none }
  for position, kind in kinds {
    if kind != :settlement { continue }
    if position <= bracket.upper {
      near.above = position
    } else if position < bracket.lower {
      near.inside.push(position)
    } else if near.below is none {
      near.below = position
    }
  }

  near
}
