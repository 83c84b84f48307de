// A made-up breakup, for trying the app and training observers before spring.
import calls
import server/backend { Staff, Tx }
import ./practice_story { story }
import ./state { Report, SavedPoint, State }

// This is for a screen that has nothing of the river. A reply with points, reports or marks has its
// own `is_practice`, since it can be older or newer than this one.
export query is_on(db: State) -> Bool by anyone { db.is_practice }

// The coordinator is assigned to every point, and makes its reports, so the usual rules apply.
export mutation start(_: Staff, edit db: State, edit tx: Tx) {
  if db.points.size() > 0 {
    fail calls.invalid("The river already has points, so a practice can't be started.")
  }

  db.is_practice = true
  for chapter in story {
    point_id = tx.new_id()
    db.points.insert(point_id, SavedPoint { point: chapter.point, observer_ids: [tx.user_id] })
    for sighting in chapter.sightings(tx.now) {
      report = Report {
        point_id,
        sighting,
        note: "",
        author_id: tx.user_id,
        received_at: sighting.seen_at,
      }

      db.reports.insert(tx.new_id(), report)
    }
  }
}

export mutation end(_: Staff, edit db: State) {
  if not db.is_practice { fail calls.invalid("The practice has already ended.") }
  db.is_practice = false
  db.reports.clear()
  db.report_ids.clear()
  db.points.clear()
  db.follows.clear()
  db.paused_until.clear()
}
