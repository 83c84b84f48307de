// What people along the river rely on. These are proved of the rules in mark_rules.stet, so they
// would notice a mistake that was made both there and in the code.
import ../../share/jam_marks { Bracket, Mark, Suspicion }
import ./brackets { suggests_jam }
import ./history { History }
import ./mark_rules { are_marks_at, continues, is_uncontradicted, is_unwatched, stands, waters_at }

part proofs/promises

// Between two times, the river was seen from inside the bracket, or an end saw the water change.
spec fn was_contradicted(
  histories: [History],
  bracket: Bracket,
  after: Moment,
  through: Moment,
) -> Bool {
  any point, seen in histories {
    any at: Moment {
      after < at <= through
        and seen.latest(at) is some(sighting)
        and sighting.seen_at == at
        and (bracket.upper < point < bracket.lower
          or (point == bracket.upper and sighting.water != :rising)
          or (point == bracket.lower and sighting.water != :falling))
    }
  }
}

// Both of the bracket's ends are unknown at this time, and have been for three days.
spec fn is_long_unwatched(histories: [History], bracket: Bracket, at: Moment) -> Bool {
  every past: Moment {
    if past <= at and at - past <= 72h {
      histories.get(bracket.upper)?.current(past) is none
        and histories.get(bracket.lower)?.current(past) is none
    }
  }
}

pub proof fn confirms_just_the_possible_jams(
  histories: [History],
  at: Moment,
  marks: [Mark],
  bracket: Bracket,
) {
  require are_marks_at(histories, at, marks)
  claim suggests_jam(waters_at(histories, at), bracket) == any mark in marks {
    mark.bracket == bracket and mark.suspicion.unconfirmed_since is none
  }

  prove stands(histories, Suspicion { bracket }, at)
    == suggests_jam(waters_at(histories, at), bracket)
}

pub proof fn silence_clears_nothing_for_three_days(
  histories: [History],
  at: Moment,
  marks: [Mark],
  jam: Bracket,
  confirmed_at: Moment,
) {
  require are_marks_at(histories, at, marks)
  require suggests_jam(waters_at(histories, confirmed_at), jam) and 0s <= at - confirmed_at <= 72h
  require not was_contradicted(histories, jam, confirmed_at, at)
  claim any mark in marks { mark.bracket.covers(jam) }

  stays_suspected(histories, Suspicion { bracket: jam }, confirmed_at, at)
}

// A mark that was shown goes only for one of the three reasons. That holds for a shorter stretch
// too.
pub proof fn goes_only_for_a_reason(
  histories: [History],
  shown_at: Moment,
  shown: [Mark],
  mark: Mark,
  at: Moment,
  marks: [Mark],
) {
  require are_marks_at(histories, shown_at, shown) and shown.has(mark)
  require are_marks_at(histories, at, marks) and shown_at <= at
  require not was_contradicted(histories, mark.suspicion.bracket, shown_at, at)
  require at - (mark.suspicion.unconfirmed_since else shown_at) < 24h * 14
  require every past: Moment {
    if shown_at < past <= at {
      not is_long_unwatched(histories, mark.suspicion.bracket, past)
    }
  }

  claim any later in marks { later.bracket.covers(mark.suspicion.bracket) }

  stays_suspected(histories, mark.suspicion, shown_at, at)
}

// The village that goes silent may be the one under water.
pub proof fn one_observer_keeps_a_mark_for_fourteen_days(
  histories: [History],
  at: Moment,
  marks: [Mark],
  jam: Bracket,
  confirmed_at: Moment,
) {
  require are_marks_at(histories, at, marks)
  require suggests_jam(waters_at(histories, confirmed_at), jam)
  require 0s <= at - confirmed_at <= 24h * 14
  require not was_contradicted(histories, jam, confirmed_at, at)
  require every past: Moment {
    if confirmed_at < past <= at {
      histories[jam.upper].current(past)?.water == :rising
        or histories[jam.lower].current(past)?.water == :falling
    }
  }

  claim any mark in marks { mark.bracket.covers(jam) }

  stays_suspected(histories, Suspicion { bracket: jam }, confirmed_at, at)
}

pub proof fn raises_no_idle_doubt(histories: [History], at: Moment, marks: [Mark]) {
  require are_marks_at(histories, at, marks)
  claim every mark in marks {
    if mark.suspicion.unconfirmed_since is some(since) {
      is_fair_doubt(histories, mark.suspicion.bracket, since, at)
        and not is_long_unwatched(histories, mark.suspicion.bracket, at)
    }
  } by {
    stands_fairly(histories, mark.suspicion, at)
    times_its_silence(histories, mark.suspicion, at)
  }
}

// Reports pointed to a jam there within fourteen days, and none has contradicted it. As the warning
// says, the water was last seen rising at one end and falling at the other.
spec fn is_fair_doubt(histories: [History], bracket: Bracket, since: Moment, at: Moment) -> Bool {
  confirmed_at = since - 1us
  0s <= at - since < 24h * 14
    and (any jam: Bracket {
      jam.covers(bracket) and suggests_jam(waters_at(histories, confirmed_at), jam)
    })
    and not was_contradicted(histories, bracket, confirmed_at, at)
    and bracket.lower < histories.size
    and histories[bracket.upper].latest(at)?.water == :rising
    and histories[bracket.lower].latest(at)?.water == :falling
}

// The server doesn't read older reports, and they would make no difference.
pub proof fn fourteen_days_are_enough(
  recent: [History],
  whole: [History],
  at: Moment,
  marks: [Mark],
) {
  require are_marks_at(recent, at, marks)
  require every past: Moment {
    if at - 336h <= past <= at { waters_at(recent, past) == waters_at(whole, past) }
  }

  claim are_marks_at(whole, at, marks)

  prove every suspicion: Suspicion {
    stands(recent, suspicion, at) == stands(whole, suspicion, at)
  } by {
    stands_in_both(recent, whole, suspicion, at, at)
    stands_in_both(whole, recent, suspicion, at, at)
  }
}
