// Follows possible jams through time. An observer may go silent because their village is flooding,
// so a bracket that loses an end stays marked for a time, unless a report contradicts it.
import ../../share/jam_marks { Bracket, Mark, Suspicion }
import ../../share/sightings { Sighting, Water }
import ./brackets { possible_jams, suggests_jam, widened, widens_to }
import ./history { History, silence_limit }
import ./mark_rules {
  are_marks_at, are_right_at, carries_over, continues, has_no_stretch_twice, has_time_left,
  is_confirmed, is_uncontradicted, is_unwatched, stands, waters_at,
}

part proofs/marks

// The longest that a mark outlasts the reports that it came from.
pub const memory = 336h

// How long it lasts with both of its ends unknown.
const unwatched_limit = 72h

// The marks that stood from `at` until the next frame.
pub data Frame { at: Moment, marks: List<Mark> }

// Gives a frame for `start`, and one for each change up to `end`. There's a history for each point,
// which has to go back to `memory` before the start.
pub fn replay(histories: [History], start: Moment, end: Moment) -> List<Frame> {
  require start <= end
  claim result.first()?.at == start
  claim every i in 1..result.size { result[i - 1].at <= result[i].at <= end }
  claim every at: Moment {
    if at <= end { are_right_at(histories, result, at) }
  }

  var frames = List<Frame>(), suspicions = List<Suspicion>()
  times = turning_points(histories, start, end)
  for done, at in times {
    invariant are_suspicions_so_far(histories, start, times, done, suspicions)
    invariant are_frames_so_far(histories, start, end, times, done, frames)

    waters = histories.map(it => it.current(at)?.water)
    spec earlier = suspicions
    suspicions = reconsider(suspicions, waters, at)
    proof keeps_up(histories, start, end, times, done, earlier, suspicions)
    if at < start { continue }
    marks = marks_for(suspicions, waters)
    proof are_those_that_stand(histories, start, at, suspicions, marks)
    proof last_until_next_time(histories, start, end, times, done, marks)
    if frames.last()?.marks != marks { frames.push(Frame { at, marks }) }
  }

  frames
}

spec fn is_turning_point(histories: [History], at: Moment) -> Bool {
  any point_history in histories {
    any sighting in point_history.sightings {
      at == sighting.seen_at
        or at == sighting.seen_at + 12h
        or at == sighting.seen_at + 84h
        or at == sighting.seen_at + 348h
    }
  }
}

spec fn are_turning_points(
  histories: [History],
  start: Moment,
  end: Moment,
  times: [Moment],
) -> Bool {
  times.has(start - 336h)
    and times.has(start)
    and (every at in times { start - 336h <= at <= end })
    and (every later in 0..times.size {
      every earlier in 0..later { times[earlier] <= times[later] }
    })
    and every at: Moment {
      if start - 336h <= at <= end and is_turning_point(histories, at) { times.has(at) }
    }
}

// The times at which a mark can change, as a sighting is made, gets too old or is forgotten.
fn turning_points(histories: [History], start: Moment, end: Moment) -> List<Moment> {
  require start <= end
  claim are_turning_points(histories, start, end, result)

  var times: List<Moment> = [start - memory, start]
  for done, point_history in histories {
    invariant times.has(start - memory) and times.has(start)
    invariant every i in 0..done { has_turns_of(times, histories[i].sightings) }

    for sighting in point_history.sightings {
      for age in [0s, silence_limit, silence_limit + unwatched_limit, silence_limit + memory] {
        times.push(sighting.seen_at + age)
      }
    }
  }

  // Sightings are timed to the minute, so however many there are, this leaves one time a minute.
  var in_order = times.filter(at => start - memory <= at <= end).sorted()
  prove are_turning_points(histories, start, end, in_order)
  in_order.dedup()
  in_order
}

spec fn follows_from(
  earlier: [Suspicion],
  waters: [Water?],
  at: Moment,
  later: [Suspicion],
) -> Bool {
  every suspicion: Suspicion {
    later.has(suspicion) == match suspicion.unconfirmed_since {
      // The confirmed ones are just those that the brief's rule gives.
      none => is_confirmed(waters, suspicion)
      // The others are just what's left of earlier ones, until their time is up.
      some(_) => has_time_left(suspicion, at)
        and any previous in earlier { continues(waters, previous, suspicion, at) }
    }
  }
}

fn reconsider(earlier: [Suspicion], waters: [Water?], at: Moment) -> List<Suspicion> {
  claim follows_from(earlier, waters, at, result)

  // Until one of its times is up, silence alone clears nothing.
  claim every previous in earlier {
    if is_uncontradicted(waters, previous.bracket) and has_time_left(previous, at) {
      any kept in result { kept.bracket == previous.bracket }
    }
  }

  claim has_confirmed_first(result)

  var suspicions = possible_jams(waters).map(bracket => Suspicion { bracket })
  for previous in earlier { suspicions += what_is_left(previous, waters, at) }
  suspicions
}

fn what_is_left(previous: Suspicion, waters: [Water?], at: Moment) -> List<Suspicion> {
  claim every later: Suspicion {
    result.has(later) == (continues(waters, previous, later, at) and has_time_left(later, at))
  }

  claim if is_uncontradicted(waters, previous.bracket) and has_time_left(previous, at) {
    suggests_jam(waters, previous.bracket)
      or any kept in result { kept.bracket == previous.bracket }
  }

  not_ruled_out(previous.bracket, waters)
    .map(bracket => continued_as(previous, bracket, waters, at))
    .filter(left => not has_run_out(left, at))
}

fn continued_as(previous: Suspicion, bracket: Bracket, waters: [Water?], at: Moment) -> Suspicion {
  is_watched = waters[bracket.upper] is not none or waters[bracket.lower] is not none
  Suspicion {
    bracket,
    unconfirmed_since: previous.unconfirmed_since else at,
    unwatched_since: if is_watched { none } else { some(previous.unwatched_since else at) },
  }
}

fn has_run_out(left: Suspicion, at: Moment) -> Bool {
  at - (left.unconfirmed_since else at) >= memory
    or at - (left.unwatched_since else at) >= unwatched_limit
}

// The further jams that would be marked if the bracket's silent ends still saw what they last saw.
fn not_ruled_out(bracket: Bracket, waters: [Water?]) -> List<Bracket> {
  claim every later: Bracket { result.has(later) == carries_over(waters, bracket, later) }
  claim if is_uncontradicted(waters, bracket) {
    suggests_jam(waters, bracket) or result.has(bracket)
  }

  var assumed: List<Water?> = waters
  assumed[bracket.upper] = waters[bracket.upper] else :rising
  assumed[bracket.lower] = waters[bracket.lower] else :falling
  possible_jams(assumed).filter(jam => waters[jam.upper] is none or waters[jam.lower] is none)
}

spec fn has_confirmed_first(suspicions: [Suspicion]) -> Bool {
  every later in 0..suspicions.size {
    every earlier in 0..later {
      if suspicions[later].unconfirmed_since is none {
        suspicions[earlier].unconfirmed_since is none
      }
    }
  }
}

spec fn are_marks_for(suspicions: [Suspicion], waters: [Water?], marks: [Mark]) -> Bool {
  has_no_extra = every mark in marks {
    suspicions.has(mark.suspicion) and widens_to(waters, mark.suspicion.bracket, mark.bracket)
  }

  misses_none = every suspicion in suspicions {
    any mark in marks { widens_to(waters, suspicion.bracket, mark.bracket) }
  }

  // A confirmed jam is never shown as only "not ruled out".
  understates_none = every mark in marks {
    every suspicion in suspicions {
      if suspicion.unconfirmed_since is none
          and widens_to(waters, suspicion.bracket, mark.bracket) {
        mark.suspicion.unconfirmed_since is none
      }
    }
  }

  has_no_extra and misses_none and understates_none and has_no_stretch_twice(marks)
}

// Suspicions that widen to the same stretch share the first one's mark, and confirmed ones are
// first.
fn marks_for(suspicions: [Suspicion], waters: [Water?]) -> List<Mark> {
  proved require has_confirmed_first(suspicions)

  claim are_marks_for(suspicions, waters, result)

  var marks = List<Mark>()
  for suspicion in suspicions {
    bracket = widened(suspicion.bracket, waters)
    if not marks.any(mark => mark.bracket == bracket) { marks.push(Mark { bracket, suspicion }) }
  }

  marks
}
