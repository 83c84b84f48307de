// Why `replay` can skip from one turning point to the next, and begin only fourteen days back.
part of marks

spec fn has_turns_of(times: [Moment], sightings: [Sighting]) -> Bool {
  every it in sightings {
    times.has(it.seen_at)
      and times.has(it.seen_at + 12h)
      and times.has(it.seen_at + 84h)
      and times.has(it.seen_at + 348h)
  }
}

// These are the suspicions that stand at a time, apart from any that were already unconfirmed at
// `first`.
spec fn are_all_since(
  histories: [History],
  first: Moment,
  at: Moment,
  suspicions: [Suspicion],
) -> Bool {
  opaque

  every suspicion: Suspicion {
    suspicions.has(suspicion)
      == (stands(histories, suspicion, at)
        and if suspicion.unconfirmed_since is some(since) { first < since })
  }
}

spec fn are_suspicions_so_far(
  histories: [History],
  start: Moment,
  times: [Moment],
  done: Int,
  suspicions: [Suspicion],
) -> Bool {
  last = times.get(done - 1) else return suspicions.is_empty()
  are_all_since(histories, start - memory, last, suspicions)
}

// The frames are in order from `start`, and are right up to the next turning point.
spec fn are_frames_so_far(
  histories: [History],
  start: Moment,
  end: Moment,
  times: [Moment],
  done: Int,
  frames: [Frame],
) -> Bool {
  last = times.get(done - 1) else return frames.is_empty()
  if last < start { return frames.is_empty() }
  frames.first()?.at == start
    and (every frame in frames { frame.at <= last })
    and (every i in 1..frames.size { frames[i - 1].at <= frames[i].at <= end })
    and every at: Moment {
      if at <= end and (done == times.size or at < times[done]) {
        are_right_at(histories, frames, at)
      }
    }
}

proof fn waters_hold(histories: [History], at: Moment) {
  require not is_turning_point(histories, at)
  claim waters_at(histories, at - 1us) == waters_at(histories, at)
}

spec fn has_limits_at_turning_points(
  histories: [History],
  suspicion: Suspicion,
  at: Moment,
) -> Bool {
  (if suspicion.unconfirmed_since is some(since) {
    since - 1us < since <= at and is_turning_point(histories, since + 336h)
  })
    and if suspicion.unwatched_since is some(since) {
      since - 1us < since <= at and is_turning_point(histories, since + 72h)
    }
}

// The fourteen days and the three each begin as a sighting gets too old, so they end at turning
// points.
proof fn runs_out_at_turning_points(histories: [History], suspicion: Suspicion, at: Moment) {
  require stands(histories, suspicion, at)
  decreases at.micros() + (1 << 59)
  claim has_limits_at_turning_points(histories, suspicion, at)

  if suspicion.unconfirmed_since is none { return }
  waters = waters_at(histories, at)
  prove every previous: Suspicion {
    if stands(histories, previous, at - 1us) and continues(waters, previous, suspicion, at) {
      has_limits_at_turning_points(histories, suspicion, at)
    }
  } by {
    runs_out_at_turning_points(histories, previous, at - 1us)
  }
}

// Looking at the same waters again changes nothing.
proof fn is_settled(histories: [History], at: Moment, again: Moment) {
  claim every previous: Suspicion {
    every later: Suspicion {
      if stands(histories, previous, at) {
        continues(waters_at(histories, at), previous, later, again)
          == (previous.unconfirmed_since is not none and later == previous)
      }
    }
  }
}

proof fn holds_for_an_instant(histories: [History], suspicion: Suspicion, at: Moment) {
  require at - 1us < at and not is_turning_point(histories, at)
  claim stands(histories, suspicion, at) == stands(histories, suspicion, at - 1us)

  // The same waters leave each suspicion as it was, and none runs out here.
  waters_hold(histories, at)
  is_settled(histories, at - 1us, at)
  if stands(histories, suspicion, at - 1us) {
    runs_out_at_turning_points(histories, suspicion, at - 1us)
  }
}

proof fn holds_between_turning_points(histories: [History], first: Moment, last: Moment) {
  require first <= last
  require every at: Moment {
    if first < at <= last { not is_turning_point(histories, at) }
  }

  decreases last.micros() - first.micros()
  claim waters_at(histories, last) == waters_at(histories, first)
  claim every suspicion: Suspicion {
    stands(histories, suspicion, last) == stands(histories, suspicion, first)
  }

  if first == last { return }
  holds_between_turning_points(histories, first, last - 1us)
  prove every suspicion: Suspicion {
    stands(histories, suspicion, last) == stands(histories, suspicion, last - 1us)
  } by {
    holds_for_an_instant(histories, suspicion, last)
  }
}

// One step of `replay` brings its suspicions up to the next turning point.
proof fn keeps_up(
  histories: [History],
  start: Moment,
  end: Moment,
  times: [Moment],
  done: Size,
  earlier: [Suspicion],
  later: [Suspicion],
) {
  require are_turning_points(histories, start, end, times) and done < times.size
  require are_suspicions_so_far(histories, start, times, done, earlier)
  require follows_from(earlier, waters_at(histories, times[done]), times[done], later)
  claim are_all_since(histories, start - memory, times[done], later)

  at = times[done]
  prove every suspicion: Suspicion {
    if suspicion.unconfirmed_since is some(since) and stands(histories, suspicion, at) {
      since <= at
    }
  } by {
    runs_out_at_turning_points(histories, suspicion, at)
  }

  if done == 0 {
    prove at == start - memory  // So every doubt that stands is too old to count.
  } else if times[done - 1] == at {
    is_settled(histories, at, at)
  } else {
    holds_between_turning_points(histories, times[done - 1], at - 1us)
  }
}

// By `start`, the suspicions that `replay` never knew of have run out.
proof fn are_those_that_stand(
  histories: [History],
  start: Moment,
  at: Moment,
  suspicions: [Suspicion],
  marks: [Mark],
) {
  require start <= at and are_all_since(histories, start - memory, at, suspicions)
  require are_marks_for(suspicions, waters_at(histories, at), marks)
  claim are_marks_at(histories, at, marks)

  prove every suspicion: Suspicion {
    if stands(histories, suspicion, at) { suspicions.has(suspicion) }
  } by {
    runs_out_at_turning_points(histories, suspicion, at)
  }

  prove every mark in marks {
    if suggests_jam(waters_at(histories, at), mark.bracket) {
      mark.suspicion.unconfirmed_since is none
    }
  } by {
    prove stands(histories, Suspicion { bracket: mark.bracket }, at)
  }
}

proof fn last_until_next_time(
  histories: [History],
  start: Moment,
  end: Moment,
  times: [Moment],
  done: Size,
  marks: [Mark],
) {
  require are_turning_points(histories, start, end, times) and done < times.size
  require are_marks_at(histories, times[done], marks)
  claim every at: Moment {
    if times[done] <= at <= end and (done + 1 == times.size or at < times[done + 1]) {
      are_marks_at(histories, at, marks)
    }
  } by {
    holds_between_turning_points(histories, times[done], at)
  }
}
