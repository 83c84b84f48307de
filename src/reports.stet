// Sending reports, withdrawing them, and the log that lists them.
import calls
import fields
import extra/data_table { Query }
import server/backend { Tx, User }
import ../share/places { ListedPoint, PointList }
import ../share/sightings { Ice, Note, Sighting, Water }
import ./access
import ./points
import ./roles { Role }
import ./state { Report, State }

part proofs/reports

// Anything older is more likely to be a mistyped date.
const longest_delay = 168h

// How many reports one person may send for one point in any 24 hours.
const daily_limit = 150

export query my_points(user: User, db: State) -> PointList {
  claim if succeeds { result.is_practice == db.is_practice }

  PointList {
    is_practice: db.is_practice,
    points: points.in_order(db).filter(listed => db.is_assigned(user.id, listed.id)),
  }
}

// With no `seen_at`, the river was seen just now. That goes by the server's clock, since a phone's
// may be wrong.
pub data NewReport {
  point_id: Text,
  ice: Ice,
  water: Water,
  seen_at: Moment? = none,
  note: Note = "",
}

// A form gives the same key with each try at one sighting, and another if the time is different.
pub type SightingKey = Text where it.size <= 100

// Returns the report's id. A try that repeats one that was saved returns that one's.
export mutation send(
  edit db: State,
  edit tx: Tx,
  report: NewReport,
  key: SightingKey? = none,
) -> Text {
  // The rules would all hold if a good report were refused, or saved as something else.
  spec when = report.seen_at else old tx.now
  spec repeated = saved_already(old db, old tx.user_id, report, key)
  claim succeeds
    == (repeated is not none
      or ((old db).is_assigned(old tx.user_id, report.point_id)
        and 0s <= old tx.now - when <= 24h * 7
        and own_recent_reports(old db, old tx.user_id, report.point_id, old tx.now) < 150))
  claim if succeeds {
    db.reports.row(result) is some(saved)
      and (saved.author_id, saved.point_id) == (old tx.user_id, report.point_id)
      and (saved.sighting.ice, saved.sighting.water) == (report.ice, report.water)
      and saved.note == report.note
  }

  claim if succeeds and repeated is none {
    db.reports.row(result) is some(saved)
      and 0s <= when - saved.sighting.seen_at < 1m
      and saved.received_at == old tx.now
      and not saved.is_withdrawn
  }

  claim if succeeds { has_only_changed(old db, db, result) }

  // A sighting isn't saved twice, and a new one isn't taken for a repeat.
  claim if succeeds and key is not none { saved_already(db, old tx.user_id, report, key) == result }
  claim if succeeds and repeated is some(id) {
    result == id and db.reports.row(id) == (old db).reports.row(id)
  }

  claim if succeeds and repeated is none { (old db).reports.row(result) is none }

  if saved_already(db, tx.user_id, report, key) is some(id) { return id }
  NewReport { point_id, ice, water, note, .. } = report
  access.check_may_report(db, tx.user_id, point_id)
  seen_at = report.seen_at else tx.now
  if seen_at > tx.now {
    fail calls.invalid("That time hasn't come yet in Alaska. Check the day and the time.")
  }

  if tx.now - seen_at > longest_delay {
    fail calls.invalid("That's more than a week ago. Check the day.")
  }

  if count_sent_lately(db, tx.user_id, point_id, tx.now) >= daily_limit {
    fail calls.invalid(
      "You've sent {daily_limit} reports for this point in 24 hours. Call a coordinator."
    )
  }

  id = tx.new_id()
  sighting = Sighting { seen_at: seen_at.round_down(1m), ice, water }
  db.reports.insert(id, Report {
    point_id,
    sighting,
    note,
    author_id: tx.user_id,
    received_at: tx.now,
  })

  if key is some(given) { db.report_ids.put((tx.user_id, point_id, given), id) }
  id
}

// A try that says something else than the last one that was saved is a correction, and no repeat.
fn saved_already(db: State, user_id: Str, report: NewReport, key: SightingKey?) -> Text? {
  claim if result is some(id) {
    key is some(given) and db.report_ids.row((user_id, report.point_id, given)) == id
  }

  id = try db.report_ids.get((user_id, report.point_id, try key))
  saved = try db.reports.get(id)
  is_same = (saved.author_id, saved.point_id) == (user_id, report.point_id)
    and (saved.sighting.ice, saved.sighting.water) == (report.ice, report.water)
    and saved.note == report.note
  if is_same { id } else { none }
}

// Withdrawn reports count, and nobody else's do.
spec fn own_recent_reports(db: State, user_id: Str, point_id: Str, now: Moment) -> Int {
  db.reports.entries().count(((_, report)) => {
    report.author_id == user_id and report.point_id == point_id and now - report.received_at < 24h
  })
}

fn count_sent_lately(db: State, user_id: Str, point_id: Str, now: Moment) -> Int {
  claim result == own_recent_reports(db, user_id, point_id, now)

  own = db.reports.all_with_key(it => it.author_and_point, (user_id, point_id)).to_list()
  recent = own.filter(((_, report)) => now - report.received_at < 24h)
  prove own.all_distinct(it => it.0)
  prove every row in own { row.1.author_id == user_id and row.1.point_id == point_id }
  proof counts_each_once(db, user_id, point_id, now, own, recent)
  recent.size
}

// A report never changes, so its id says all that the person saw.
export mutation withdraw(edit db: State, edit tx: Tx, id: Text) {
  claim succeeds
    == ((old db).reports.row(id) is some(saved)
      and (old tx.role >= Role.coordinator.rank()
        or (saved.author_id == old tx.user_id
          and (old db).is_assigned(old tx.user_id, saved.point_id))))
  claim if succeeds {
    db.reports.row(id)?.is_withdrawn == true and has_only_changed(old db, db, id)
  }

  report = db.reports.get(id) else fail calls.not_found("There's no such report.")
  if access.withdrawal_refusal(db, tx.user_id, tx.role, report) is some(reason) {
    fail calls.forbidden(reason)
  }

  db.reports.put(id, Report { ..report, is_withdrawn: true })
}

// The rules would let a call add or withdraw further reports that its user could have.
spec fn has_only_changed(before: State, after: State, id: Str) -> Bool {
  every other: Text {
    other == id or after.reports.row(other) == before.reports.row(other)
  }
}

pub data LogEntry {
  key id: Text,
  place: ListedPoint,
  sighting: Sighting,
  note: Text,
  received_at: Moment,
  is_withdrawn: Bool,
  author: Text?,
  may_withdraw: Bool,
}

pub LogEntry is fields.Fields

// One page of the log.
pub data LogPage { is_practice: Bool, rows: List<LogEntry>, total: Int, query: Query }

// One point's reports, or everyone's, starting with the latest sighting.
export query log(user: User?, db: State, point_id: Text?, query: Query) -> LogPage by anyone {
  claim if succeeds { result.is_practice == db.is_practice }

  ids = match point_id {
    some(id) => db.reports.all_by(it => it.point_and_seen).under(id).reversed().keys()
    none => db.reports.all_by(it => it.seen).reversed().keys()
  }

  page = query.page_of(ids)
  LogPage {
    is_practice: db.is_practice,
    rows: page.rows.map(id => log_entry(db, user, id)),
    total: page.total,
    query: page.query,
  }
}

fn log_entry(db: State, user: User?, id: Str) -> LogEntry {
  claim if succeeds and db.reports.row(id)?.is_withdrawn == true {
    result.is_withdrawn and result.note == ""
  }

  report = db.reports.get(id) else panic("the index has just listed it")
  LogEntry {
    id,
    place: ListedPoint { id: report.point_id, point: points.find(db, report.point_id).point },
    sighting: report.sighting,
    // Withdrawing is also how to take down a note that shouldn't be public.
    note: if report.is_withdrawn { "" } else { report.note },
    received_at: report.received_at,
    is_withdrawn: report.is_withdrawn,
    author: access.author_name(db, user, report),
    may_withdraw: not report.is_withdrawn
      and user is some(known)
      and access.withdrawal_refusal(db, known.id, known.role, report) is none,
  }
}
