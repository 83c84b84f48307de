// Each of these is an induction on time, a microsecond at a step.
part of promises

proof fn stays_suspected(histories: [History], jam: Bracket, confirmed_at: Moment, at: Moment) {
  require suggests_jam(waters_at(histories, confirmed_at), jam) and 0s <= at - confirmed_at <= 72h
  require not was_contradicted(histories, jam, confirmed_at, at)
  decreases at.micros() - confirmed_at.micros()
  claim any suspicion: Suspicion { is_left_of(histories, jam, confirmed_at, at, suspicion) }

  waters = waters_at(histories, at)
  if suggests_jam(waters, jam) {
    prove is_left_of(histories, jam, confirmed_at, at, Suspicion { bracket: jam })
    return
  }

  stays_suspected(histories, jam, confirmed_at, at - 1us)
  changes_only_by_sightings(histories, at)
  prove is_uncontradicted(waters_at(histories, at - 1us), jam)
  prove is_uncontradicted(waters, jam)
  prove every previous: Suspicion {
    if is_left_of(histories, jam, confirmed_at, at - 1us, previous) {
      is_left_of(histories, jam, confirmed_at, at, Suspicion {
        bracket: jam,
        unconfirmed_since: previous.unconfirmed_since else at,
      })
    }
  }
}

spec fn is_left_of(
  histories: [History],
  jam: Bracket,
  confirmed_at: Moment,
  at: Moment,
  suspicion: Suspicion,
) -> Bool {
  stands(histories, suspicion, at)
    and suspicion.bracket == jam
    and if suspicion.unconfirmed_since is some(since) { confirmed_at < since }
}

proof fn changes_only_by_sightings(histories: [History], at: Moment) {
  claim every seen in histories {
    seen.latest(at)?.seen_at == at
      or (seen.latest(at) == seen.latest(at - 1us)
        and (seen.current(at) is none or seen.current(at) == seen.current(at - 1us)))
  }
}

proof fn stands_fairly(histories: [History], suspicion: Suspicion, at: Moment) {
  require stands(histories, suspicion, at)
  decreases at.micros() + (1 << 59)
  claim if suspicion.unconfirmed_since is some(since) {
    is_fair_doubt(histories, suspicion.bracket, since, at)
  }

  since = suspicion.unconfirmed_since else return
  changes_only_by_sightings(histories, at)
  prove every previous: Suspicion {
    if stands(histories, previous, at - 1us)
        and since == (previous.unconfirmed_since else at)
        and carries_over(waters_at(histories, at), previous.bracket, suspicion.bracket) {
      is_fair_doubt(histories, suspicion.bracket, since, at)
    }
  } by {
    stands_fairly(histories, previous, at - 1us)
  }
}

proof fn stands_in_both(
  one: [History],
  other: [History],
  suspicion: Suspicion,
  at: Moment,
  end: Moment,
) {
  require end - 72h <= at <= end
  require every past: Moment {
    if end - 72h <= past <= end { waters_at(one, past) == waters_at(other, past) }
  }

  decreases at.micros() + (1 << 59)
  claim if stands(one, suspicion, at) and end - (suspicion.unconfirmed_since else end) < 72h {
    stands(other, suspicion, at)
  }

  since = suspicion.unconfirmed_since else return
  if not stands(one, suspicion, at) or end - since >= 72h { return }
  stands_fairly(one, suspicion, at)
  prove every previous: Suspicion {
    if stands(one, previous, at - 1us) and since == (previous.unconfirmed_since else at) {
      stands(other, previous, at - 1us)
    }
  } by {
    stands_in_both(one, other, previous, at - 1us, end)
  }
}
