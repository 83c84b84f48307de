// Follows possible jams through time. An observer may go silent because their village is flooding,
// so a bracket that loses an end stays marked until a report contradicts it.
import ../../share/sightings { Water }
import ./brackets { Bracket, is_silent_between, possible_jams, suggests_jam, widens_to }
import ./history { History, silence_limit }

// How long a mark outlasts the reports that it came from.
pub const memory = 72h

// `unconfirmed_since` is none while both of the bracket's ends are reporting.
pub data Suspicion { bracket: Bracket, unconfirmed_since: Moment? = none }

// The stretch to show for a suspicion, which takes in the silent points around it.
pub data Mark { bracket: Bracket, suspicion: Suspicion }

// The marks that stood from `at` until the next frame.
pub data Frame { at: Moment, marks: List<Mark> }

// Gives a frame for `start`, and one for each change up to `end`. There's a history for each point,
// which has to go back to `memory` before the start.
pub fn replay(histories: [History], start: Moment, end: Moment) -> List<Frame> {
  var frames = List<Frame>(), suspicions = List<Suspicion>()
  for at in turning_points(histories, start, end) {
    waters = histories.map(it => it.current(at)?.water)
    suspicions = reconsider(suspicions, waters, at)
    if at < start { continue }
    marks = marks_for(suspicions, waters)
    if frames.last()?.marks != marks { frames.push(Frame { at, marks }) }
  }

  frames
}

// The times at which a mark can change, as a sighting is made, gets too old or is forgotten.
fn turning_points(histories: [History], start: Moment, end: Moment) -> List<Moment> {
  var times: List<Moment> = [start - memory, start]
  for point_history in histories {
    for sighting in point_history.sightings {
      for age in [0s, silence_limit, silence_limit + memory] { times.push(sighting.seen_at + age) }
    }
  }

  times.filter(at => start - memory <= at <= end).sorted()
}

spec fn is_uncontradicted(waters: [Water?], bracket: Bracket) -> Bool {
  bracket.lower < waters.size
    and (waters[bracket.upper] is none or waters[bracket.upper] == :rising)
    and (waters[bracket.lower] is none or waters[bracket.lower] == :falling)
    and is_silent_between(waters, bracket.upper, bracket.lower)
}

// Nothing but a silent end keeps the bracket from suggesting a jam.
spec fn is_in_doubt(waters: [Water?], bracket: Bracket) -> Bool {
  is_uncontradicted(waters, bracket)
    and (waters[bracket.upper] is none or waters[bracket.lower] is none)
}

// `later` is what's left in doubt of `earlier`. An end only moves in, to a point that's reporting.
spec fn carries_over(waters: [Water?], earlier: Bracket, later: Bracket) -> Bool {
  earlier.covers(later)
    and is_in_doubt(waters, later)
    and (later.upper == earlier.upper or waters[later.upper] is not none)
    and (later.lower == earlier.lower or waters[later.lower] is not none)
}

fn reconsider(earlier: [Suspicion], waters: [Water?], at: Moment) -> List<Suspicion> {
  // The confirmed ones are just those that the brief's rule gives.
  claim every bracket: Bracket {
    result.has(Suspicion { bracket }) == suggests_jam(waters, bracket)
  }

  // The others are just what's left of earlier ones, until they've been unconfirmed for three days.
  claim every bracket: Bracket {
    every since: Moment {
      result.has(Suspicion { bracket, unconfirmed_since: since })
        == (at - since < 72h and any previous in earlier {
          since == (previous.unconfirmed_since else at)
            and carries_over(waters, previous.bracket, bracket)
        })
    }
  }

  // For three days, silence alone clears nothing.
  claim every previous in earlier {
    if is_uncontradicted(waters, previous.bracket)
        and at - (previous.unconfirmed_since else at) < 72h {
      any kept in result { kept.bracket == previous.bracket }
    }
  }

  claim has_confirmed_first(result)

  var suspicions = possible_jams(waters).map(bracket => Suspicion { bracket })
  for previous in earlier {
    since = previous.unconfirmed_since else at
    if at - since >= memory { continue }
    for bracket in not_ruled_out(previous.bracket, waters) {
      suspicions.push(Suspicion { bracket, unconfirmed_since: since })
    }
  }

  suspicions
}

// The further jams that would be marked if the bracket's silent ends still saw what they last saw.
fn not_ruled_out(bracket: Bracket, waters: [Water?]) -> List<Bracket> {
  claim every later: Bracket { result.has(later) == carries_over(waters, bracket, later) }
  claim if is_uncontradicted(waters, bracket) {
    suggests_jam(waters, bracket) or result.has(bracket)
  }

  var assumed: List<Water?> = waters
  assumed[bracket.upper] = waters[bracket.upper] else :rising
  assumed[bracket.lower] = waters[bracket.lower] else :falling
  possible_jams(assumed).filter(jam => waters[jam.upper] is none or waters[jam.lower] is none)
}

spec fn has_confirmed_first(suspicions: [Suspicion]) -> Bool {
  every later in 0..suspicions.size {
    every earlier in 0..later {
      if suspicions[later].unconfirmed_since is none {
        suspicions[earlier].unconfirmed_since is none
      }
    }
  }
}

spec fn has_no_stretch_twice(marks: [Mark]) -> Bool {
  every later in 0..marks.size {
    every earlier in 0..later { marks[earlier].bracket != marks[later].bracket }
  }
}

// Suspicions that widen to the same stretch share the first one's mark, and confirmed ones are
// first.
fn marks_for(suspicions: [Suspicion], waters: [Water?]) -> List<Mark> {
  proved require has_confirmed_first(suspicions)

  claim every suspicion in suspicions {
    any mark in result { widens_to(waters, suspicion.bracket, mark.bracket) }
  }

  claim every mark in result {
    suspicions.has(mark.suspicion) and widens_to(waters, mark.suspicion.bracket, mark.bracket)
  }

  // A confirmed jam is never shown as only "not ruled out".
  claim every mark in result {
    every suspicion in suspicions {
      if suspicion.unconfirmed_since is none
          and widens_to(waters, suspicion.bracket, mark.bracket) {
        mark.suspicion.unconfirmed_since is none
      }
    }
  }

  claim has_no_stretch_twice(result)

  var marks = List<Mark>()
  for suspicion in suspicions {
    bracket = suspicion.bracket.widened(waters)
    if not marks.any(mark => mark.bracket == bracket) { marks.push(Mark { bracket, suspicion }) }
  }

  marks
}
