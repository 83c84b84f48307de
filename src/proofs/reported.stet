// Why the rows that `history_of` reads tell as much as the whole table.
part of reported

spec fn are_standing_between(
  db: State,
  point_id: Str,
  start: Moment,
  end: Moment,
  rows: [(Text, Report)],
) -> Bool {
  (every (id, report) in rows {
    db.reports.row(id) == report and stands_between(report, point_id, start, end)
  })
    and (every (id, report) in db.reports.entries() {
      if stands_between(report, point_id, start, end) { rows.has((id, report)) }
    })
    and every later in 0..rows.size {
      every earlier in 0..later {
        (rows[earlier].1.sighting.seen_at, rows[earlier].0)
          <= (rows[later].1.sighting.seen_at, rows[later].0)
      }
    }
}

spec fn stands_between(report: Report, point_id: Str, start: Moment, end: Moment) -> Bool {
  report.point_id == point_id
    and not report.is_withdrawn
    and start <= report.sighting.seen_at <= end
}

proof fn finds_what_is_reported(
  db: State,
  point_id: Str,
  start: Moment,
  end: Moment,
  older: [Sighting],
  recent: [(Text, Report)],
  seen: History,
  at: Moment,
) {
  require start <= at <= end
  require every sighting in older { sighting.seen_at < start - 12h }
  require are_standing_between(db, point_id, start - 12h, end, recent)
  require seen.sightings == older + recent.map(((_, report)) => report.sighting)
  claim is_reported(db, point_id, at, seen.current(at))

  prove every i, row in recent { seen.sightings[older.size + i] == row.1.sighting }
  prove every (id, report) in db.reports.entries() {
    if counts_at(report, point_id, at) { recent.has((id, report)) }
  }

  if seen.current(at) is none { return }
  last = seen.sightings.find_last_where(sighting => sighting.seen_at <= at) else return
  prove seen.current(at) == seen.sightings[last] and older.size <= last
  prove db.reports.entries().has(recent[last - older.size])
}
