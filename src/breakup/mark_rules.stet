// What has to be marked at each instant. None of this runs. It goes a microsecond at a time, from
// the beginning of time, and marks.stet is proved to give the same answers.
import ../../share/jam_marks { Bracket, Mark, Suspicion }
import ../../share/sightings { Water }
import ./brackets { is_silent_between, suggests_jam, widens_to }
import ./history { History }
import ./marks { Frame }

pub spec fn waters_at(histories: [History], at: Moment) -> [Water?] {
  histories.map(it => it.current(at)?.water)
}

pub spec fn is_uncontradicted(waters: [Water?], bracket: Bracket) -> Bool {
  bracket.lower < waters.size
    and (waters[bracket.upper] is none or waters[bracket.upper] == :rising)
    and (waters[bracket.lower] is none or waters[bracket.lower] == :falling)
    and is_silent_between(waters, bracket.upper, bracket.lower)
}

// Nothing but a silent end keeps the bracket from suggesting a jam.
pub spec fn is_in_doubt(waters: [Water?], bracket: Bracket) -> Bool {
  is_uncontradicted(waters, bracket)
    and (waters[bracket.upper] is none or waters[bracket.lower] is none)
}

// `later` is what's left in doubt of `earlier`. An end only moves in, to a point that's reporting.
pub spec fn carries_over(waters: [Water?], earlier: Bracket, later: Bracket) -> Bool {
  earlier.covers(later)
    and is_in_doubt(waters, later)
    and (later.upper == earlier.upper or waters[later.upper] is not none)
    and (later.lower == earlier.lower or waters[later.lower] is not none)
}

pub spec fn is_unwatched(waters: [Water?], bracket: Bracket) -> Bool {
  bracket.lower < waters.size and waters[bracket.upper] is none and waters[bracket.lower] is none
}

pub spec fn is_confirmed(waters: [Water?], suspicion: Suspicion) -> Bool {
  suggests_jam(waters, suspicion.bracket) and suspicion == Suspicion { bracket: suspicion.bracket }
}

// What's left of a suspicion goes on with its fourteen days. Its three days run only while both of
// its own ends are unknown, and start again after any break.
pub spec fn continues(waters: [Water?], earlier: Suspicion, later: Suspicion, at: Moment) -> Bool {
  carries_over(waters, earlier.bracket, later.bracket)
    and later.unconfirmed_since == (earlier.unconfirmed_since else at)
    and if is_unwatched(waters, later.bracket) {
      later.unwatched_since == (earlier.unwatched_since else at)
    } else {
      later.unwatched_since is none
    }
}

pub spec fn has_time_left(suspicion: Suspicion, at: Moment) -> Bool {
  at - (suspicion.unconfirmed_since else at) < 24h * 14
    and at - (suspicion.unwatched_since else at) < 24h * 3
}

// A confirmed suspicion stands by the brief's rule. Any other is what's left of one that stood an
// instant before, until its time is up.
pub spec fn stands(histories: [History], suspicion: Suspicion, at: Moment) -> Bool {
  decreases at.micros() + (1 << 59)

  waters = waters_at(histories, at)
  if suspicion.unconfirmed_since is none { return is_confirmed(waters, suspicion) }
  at - 1us < at and has_time_left(suspicion, at) and any previous: Suspicion {
    stands(histories, previous, at - 1us) and continues(waters, previous, suspicion, at)
  }
}

// Each stretch that a standing suspicion widens to has one mark, which is confirmed if it can be.
pub spec fn are_marks_at(histories: [History], at: Moment, marks: [Mark]) -> Bool {
  opaque

  waters = waters_at(histories, at)
  has_no_extra = every mark in marks {
    stands(histories, mark.suspicion, at)
      and widens_to(waters, mark.suspicion.bracket, mark.bracket)
  }

  misses_none = every suspicion: Suspicion {
    if stands(histories, suspicion, at) {
      any mark in marks { widens_to(waters, suspicion.bracket, mark.bracket) }
    }
  }

  understates_none = every mark in marks {
    if suggests_jam(waters, mark.bracket) { mark.suspicion.unconfirmed_since is none }
  }

  has_no_extra and misses_none and understates_none and has_no_stretch_twice(marks)
}

pub spec fn has_no_stretch_twice(marks: [Mark]) -> Bool {
  every later in 0..marks.size {
    every earlier in 0..later { marks[earlier].bracket != marks[later].bracket }
  }
}

// The frame that stands at this time has just the marks that the rules give.
pub spec fn are_right_at(histories: [History], frames: [Frame], at: Moment) -> Bool {
  every i, frame in frames {
    if frame.at <= at and (i + 1 == frames.size or at < frames[i + 1].at) {
      are_marks_at(histories, at, frame.marks)
    }
  }
}
