// The coordinator's list of observation points.
import calls { Edit, Seen }
import unicode
import server/backend { Staff, Tx }
import ../share/places { ListedPoint, Point }
import ./state { SavedPoint, State }

// Every point, from upstream to downstream.
pub spec fn is_whole_river(db: State, listed: [ListedPoint]) -> Bool {
  (every it in listed { db.points.row(it.id)?.point == it.point })
    and (every id: Text {
      if db.points.row(id) is not none {
        any it in listed { it.id == id }
      }
    })
    and every lower in 0..listed.size {
      every upper in 0..lower { listed[upper].point.mile <= listed[lower].point.mile }
    }
}

pub fn in_order(db: State) -> List<ListedPoint> {
  claim is_whole_river(db, result)

  db.points
    .all_by(it => it.mile)
    .to_list()
    .map(((id, saved)) => ListedPoint { id, point: saved.point })
}

pub fn find(db: State, id: Str) -> SavedPoint {
  db.points.get(id) else fail calls.not_found("That point isn't on the river's list.")
}

export mutation add(_: Staff, edit db: State, edit tx: Tx, point: Point) -> Text {
  id = tx.new_id()
  check_distinct(db, id, point)
  db.points.insert(id, SavedPoint { point })
  id
}

export mutation update(_: Staff, edit db: State, id: Text, change: Edit<Point>) -> Point {
  var saved = find(db, id)
  saved.point = change.over(saved.point)
  check_distinct(db, id, saved.point)
  db.points.put(id, saved)
  if saved.point.kind is not :settlement { end_follows(edit db, id) }
  saved.point
}

export mutation remove(_: Staff, edit db: State, seen: Seen<ListedPoint>) {
  id = seen.value.id
  seen.check_unchanged(ListedPoint { id, point: find(db, id).point })
  if db.reports.count_by(it => it.point, id) > 0 {
    fail calls.invalid("That point has reports, so it has to stay on the list.")
  }

  db.points.remove(id)
  end_follows(edit db, id)
}

fn end_follows(edit db: State, id: Str) { _ = db.follows.remove_range(:under(id)) }

fn check_distinct(db: State, id: Str, point: Point) {
  for other in in_order(db) {
    if other.id == id { continue }
    if other.point.mile == point.mile {
      fail calls.invalid("{other.point.name} is already at that mile.", field: "mile")
    }

    if unicode.name_key(other.point.name) == unicode.name_key(point.name) {
      fail calls.invalid("There's already a point with that name.", field: "name")
    }
  }
}
