// Each of these is an induction on time, a microsecond at a step.
part of promises

proof fn stays_suspected(histories: [History], first: Suspicion, start: Moment, at: Moment) {
  require stands(histories, first, start) and start <= at
  require if first.unconfirmed_since is some(since) {
    at - since < 336h
  } else {
    at - start <= 336h
  }

  require not was_contradicted(histories, first.bracket, start, at)
  require every past: Moment {
    if start < past <= at { not is_long_unwatched(histories, first.bracket, past) }
  }

  decreases at.micros() - start.micros()
  claim any suspicion: Suspicion { is_left_of(histories, first, start, at, suspicion) }

  (jam, waters) = (first.bracket, waters_at(histories, at))
  if at == start { return }

  if suggests_jam(waters, jam) {
    prove is_left_of(histories, first, start, at, Suspicion { bracket: jam })
    return
  }

  stays_suspected(histories, first, start, at - 1us)
  stands_fairly(histories, first, start)
  changes_only_by_sightings(histories, at)
  prove is_uncontradicted(waters_at(histories, at - 1us), jam)
  prove is_uncontradicted(waters, jam)
  prove every previous: Suspicion {
    if is_left_of(histories, first, start, at - 1us, previous) {
      any suspicion: Suspicion { is_left_of(histories, first, start, at, suspicion) }
    }
  } by {
    times_its_silence(histories, previous, at - 1us)
    next = Suspicion {
      bracket: jam,
      unconfirmed_since: previous.unconfirmed_since else at,
      unwatched_since: if is_unwatched(waters, jam) {
        some(previous.unwatched_since else at)
      } else {
        none
      },
    }

    prove not is_long_unwatched(histories, jam, at)
    prove at - (next.unwatched_since else at) < 72h
    prove is_left_of(histories, first, start, at, next)
  }
}

spec fn is_left_of(
  histories: [History],
  first: Suspicion,
  start: Moment,
  at: Moment,
  suspicion: Suspicion,
) -> Bool {
  stands(histories, suspicion, at)
    and suspicion.bracket == first.bracket
    and if suspicion.unconfirmed_since is some(since) {
      since == first.unconfirmed_since or start < since
    }
}

// `unwatched_since` is just when both ends last became unknown.
spec fn is_timed(histories: [History], suspicion: Suspicion, at: Moment) -> Bool {
  since = suspicion.unwatched_since
    else return not is_unwatched(waters_at(histories, at), suspicion.bracket)
  since - 1us < since <= at
    and not is_unwatched(waters_at(histories, since - 1us), suspicion.bracket)
    and every past: Moment {
      if since <= past <= at { is_unwatched(waters_at(histories, past), suspicion.bracket) }
    }
}

proof fn times_its_silence(histories: [History], suspicion: Suspicion, at: Moment) {
  require stands(histories, suspicion, at)
  decreases at.micros() + (1 << 59)
  claim is_timed(histories, suspicion, at)

  if suspicion.unconfirmed_since is none { return }
  prove every previous: Suspicion {
    if stands(histories, previous, at - 1us)
        and continues(waters_at(histories, at), previous, suspicion, at) {
      is_timed(histories, suspicion, at)
    }
  } by {
    times_its_silence(histories, previous, at - 1us)
  }
}

proof fn changes_only_by_sightings(histories: [History], at: Moment) {
  claim every seen in histories {
    seen.latest(at)?.seen_at == at
      or (seen.latest(at) == seen.latest(at - 1us)
        and (seen.current(at) is none or seen.current(at) == seen.current(at - 1us)))
  }
}

proof fn stands_fairly(histories: [History], suspicion: Suspicion, at: Moment) {
  require stands(histories, suspicion, at)
  decreases at.micros() + (1 << 59)
  claim if suspicion.unconfirmed_since is some(since) {
    is_fair_doubt(histories, suspicion.bracket, since, at)
  }

  since = suspicion.unconfirmed_since else return
  changes_only_by_sightings(histories, at)
  prove every previous: Suspicion {
    if stands(histories, previous, at - 1us)
        and continues(waters_at(histories, at), previous, suspicion, at) {
      is_fair_doubt(histories, suspicion.bracket, since, at)
    }
  } by {
    stands_fairly(histories, previous, at - 1us)
  }
}

proof fn stands_in_both(
  one: [History],
  other: [History],
  suspicion: Suspicion,
  at: Moment,
  end: Moment,
) {
  require end - 336h <= at <= end
  require every past: Moment {
    if end - 336h <= past <= end { waters_at(one, past) == waters_at(other, past) }
  }

  decreases at.micros() + (1 << 59)
  claim if stands(one, suspicion, at) and end - (suspicion.unconfirmed_since else end) < 336h {
    stands(other, suspicion, at)
  }

  since = suspicion.unconfirmed_since else return
  if not stands(one, suspicion, at) or end - since >= 336h { return }
  stands_fairly(one, suspicion, at)
  prove every previous: Suspicion {
    if stands(one, previous, at - 1us) and since == (previous.unconfirmed_since else at) {
      stands(other, previous, at - 1us)
    }
  } by {
    stands_in_both(one, other, previous, at - 1us, end)
  }
}
