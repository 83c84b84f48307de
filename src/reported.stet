// What the saved reports say of a point at each time.
import ../share/sightings { Sighting }
import ./breakup/history { History, silence_limit }
import ./state { Report, State }

part proofs/reported

spec fn counts_at(report: Report, point_id: Str, at: Moment) -> Bool {
  report.point_id == point_id
    and not report.is_withdrawn
    and 0s <= at - report.sighting.seen_at < 12h
}

// `known` is none if no report counts at this time. Otherwise it's from the one that was seen last,
// or in a tie, the one with the greatest id, which was sent last.
pub spec fn is_reported(db: State, point_id: Str, at: Moment, known: Sighting?) -> Bool {
  opaque

  saved = db.reports.entries()
  sighting = known else return every (_, report) in saved { not counts_at(report, point_id, at) }
  any (id, report) in saved {
    counts_at(report, point_id, at)
      and report.sighting == sighting
      and every (other_id, other) in saved {
        if counts_at(other, point_id, at) {
          (other.sighting.seen_at, other_id) <= (sighting.seen_at, id)
        }
      }
  }
}

pub spec fn is_history_of(
  db: State,
  point_id: Str,
  start: Moment,
  end: Moment,
  seen: History,
) -> Bool {
  every at: Moment {
    if start <= at <= end { is_reported(db, point_id, at, seen.current(at)) }
  }
}

// A point's sightings that count at some time from `start` to `end`, and the last one before them.
pub fn history_of(db: State, point_id: Str, start: Moment, end: Moment) -> History {
  claim is_history_of(db, point_id, start, end, result)

  earliest = start - silence_limit
  var sightings = last_before(db, point_id, earliest)
  spec older = sightings
  recent = standing_between(db, point_id, earliest, end)
  sightings += recent.map(((_, report)) => report.sighting)
  seen = History(sightings)
  prove every at: Moment {
    if start <= at <= end { is_reported(db, point_id, at, seen.current(at)) }
  } by {
    finds_what_is_reported(db, point_id, start, end, older, recent, seen, at)
  }

  seen
}

// The reports that aren't withdrawn, in the order that they were seen and then sent.
fn standing_between(db: State, point_id: Str, start: Moment, end: Moment) -> List<(Text, Report)> {
  claim are_standing_between(db, point_id, start, end, result)

  // The index has this order already, but a proof isn't told how it settles ties.
  seen_between(db, point_id, start, end)
    .filter(((_, report)) => not report.is_withdrawn)
    .sorted_by(((id, report)) => (report.sighting.seen_at, id[..]))
}

fn seen_between(db: State, point_id: Str, start: Moment, end: Moment) -> List<(Text, Report)> {
  claim every (id, report) in result { db.reports.row(id) == report }
  claim every (_, report) in result { report.point_id == point_id }
  claim every (_, report) in result { start <= report.sighting.seen_at <= end }
  claim every id: Text {
    if db.reports.row(id) is some(report)
        and report.point_id == point_id
        and start <= report.sighting.seen_at <= end {
      result.has((id, report))
    }
  }

  db.reports
    .all_by(it => it.point_and_seen)
    .from((point_id, start))
    .through((point_id, end))
    .to_list()
}

// The last sighting before this time that isn't withdrawn, if there is one.
fn last_before(db: State, point_id: Str, at: Moment) -> List<Sighting> {
  claim result.size <= 1 and every sighting in result { sighting.seen_at < at }

  for row in db.reports
      .all_by(it => it.point_and_seen)
      .under(point_id)
      .before((point_id, at))
      .reversed() {
    report = row.value()
    if not report.is_withdrawn { return [report.sighting] }
  }

  []
}
