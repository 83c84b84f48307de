// A mark is a stretch of river that's labeled "Possible jam" or "Jam not ruled out". It has these
// forms on its way from the reports to the people who read of it:
// - A `Suspicion` is the two points that it rests on, followed through time.
// - A `Mark` is a suspicion with the stretch to show for it. src/breakup/marks.stet finds these.
// - An `overview.Warning` is a present mark with the settlements near it, for the screens.
// - A `timeline.Episode` is a mark with how long it stood, for the diagram.
// - A `state.Naming` is a mark as one settlement's followers are told of it, which is saved.

// The stretch between two points, each known by its position from the top of the river.
pub data Bracket { upper: Size, lower: Size } where upper < lower

pub spec fn Bracket.covers(self, other: Bracket) -> Bool {
  @upper <= other.upper and other.lower <= @lower
}

// `unconfirmed_since` is none while both of the bracket's ends are reporting, and `unwatched_since`
// is none while either is.
pub data Suspicion {
  bracket: Bracket,
  unconfirmed_since: Moment? = none,
  unwatched_since: Moment? = none,
}

// The bracket takes in the silent points around the suspicion's own.
pub data Mark { bracket: Bracket, suspicion: Suspicion }

// A confirmed mark is a "Possible jam", and any other is "not ruled out".
pub fn Mark.is_confirmed(self) -> Bool { @suspicion.unconfirmed_since is none }
