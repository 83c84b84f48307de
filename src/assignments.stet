// Which observers watch which points.
import calls
import fields
import server/backend { Staff, Tx }
import ../share/places { Point }
import ./points
import ./state { State }

pub data Assignment { key id: Text, point: Point, observer_ids: List<Text> }

pub Assignment is fields.Fields

// A row for each point, going downstream.
pub data AssignmentList { is_practice: Bool, rows: List<Assignment> }

export query list(_: Staff, db: State) -> AssignmentList {
  claim if succeeds { result.is_practice == db.is_practice }

  rows = db.points.all_by(it => it.mile).map(row => {
    saved = row.value()
    Assignment { id: row.key(), point: saved.point, observer_ids: saved.observer_ids }
  })

  AssignmentList { is_practice: db.is_practice, rows }
}

// This and `remove` change one observer at a time, so that two coordinators can't undo each other.
export mutation add(_: Staff, edit db: State, edit tx: Tx, point_id: Text, observer_id: Text) {
  claim if succeeds { db.is_assigned(observer_id, point_id) }
  claim if succeeds { has_only_changed(old db, db, point_id, observer_id) }

  var saved = points.find(db, point_id)
  member = tx.members.get(observer_id) else fail calls.not_found("That person has no account.")
  if member.disabled { fail calls.invalid("That person's account is disabled.") }
  if saved.observer_ids.has(observer_id) { return }
  saved.observer_ids.push(observer_id)
  db.points.put(point_id, saved)
}

export mutation remove(_: Staff, edit db: State, point_id: Text, observer_id: Text) {
  claim succeeds and not db.is_assigned(observer_id, point_id)
  claim has_only_changed(old db, db, point_id, observer_id)

  unassign(edit db, point_id, observer_id)
}

// The rules would let a coordinator's call change anyone's assignments.
spec fn has_only_changed(before: State, after: State, point_id: Str, observer_id: Str) -> Bool {
  every point: Text, person: Text {
    (point == point_id and person == observer_id)
      or after.is_assigned(person, point) == before.is_assigned(person, point)
  }
}

pub fn unassign_everywhere(edit db: State, observer_id: Str) {
  for point_id in db.points.all().keys() { unassign(edit db, point_id, observer_id) }
}

fn unassign(edit db: State, point_id: Str, observer_id: Str) {
  _ = db.points.update(point_id, saved => saved.observer_ids.retain(id => id != observer_id))
}
