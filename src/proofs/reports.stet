// Why the rows that the index finds give the same count as the whole table.
part of reports

proof fn counts_each_once(
  db: State,
  user_id: Str,
  point_id: Str,
  now: Moment,
  own: [(Text, Report)],
  recent: [(Text, Report)],
) {
  require own.all_distinct(it => it.0)
  require every (id, report) in own {
    db.reports.row(id) == report and report.author_id == user_id and report.point_id == point_id
  }

  require every (id, report) in db.reports.entries() {
    if report.author_id == user_id and report.point_id == point_id { own.has((id, report)) }
  }

  require recent == own.filter(((_, report)) => now - report.received_at < 24h)
  claim recent.size == own_recent_reports(db, user_id, point_id, now)

  all = db.reports.entries().filter(((_, report)) => {
    report.author_id == user_id and report.point_id == point_id and now - report.received_at < 24h
  })

  // Neither list has a row twice, or one that the other lacks.
  prove every row in recent { all.has(row) }
  prove every row in all { own.has(row) }
  prove recent.all_distinct(it => it)
  prove all.all_distinct(it => it)
  pigeonhole(recent, it => it, all)
  pigeonhole(all, it => it, recent)
}
