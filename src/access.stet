// Who may see and do what. Whatever is only for coordinators takes `Staff` instead.
import calls
import server/backend { User }
import server/private_rows { Private }
import ./roles { Role }
import ./state { Phone, Report, State }

pub fn is_coordinator(rank: Int) -> Bool { rank >= Role.coordinator.rank() }

pub fn check_may_report(db: State, user_id: Str, point_id: Str) {
  // The rules would all hold if every report were refused, so this says just when one is.
  claim succeeds == db.is_assigned(user_id, point_id)

  if not db.is_assigned(user_id, point_id) {
    fail calls.forbidden("You aren't assigned to that point. Ask a coordinator to add you.")
  }
}

// Returns why this user may not withdraw the report, or none if they may. The log asks this too, so
// the page offers only what the server would allow.
pub fn withdrawal_refusal(db: State, user_id: Str, rank: Int, report: Report) -> Text? {
  if is_coordinator(rank) { return none }
  if report.author_id != user_id { return "That isn't your report." }
  if db.is_assigned(user_id, report.point_id) { return none }
  "You're no longer assigned to that point. Ask a coordinator to withdraw the report."
}

// Who made a report, or none if this user may not know.
pub fn author_name(db: State, user: User?, report: Report) -> Text? {
  claim if result is not none {
    user is some(asker) and (asker.id == report.author_id or asker.role >= Role.coordinator.rank())
  }

  known = try user
  if known.id != report.author_id and not is_coordinator(known.role) { return none }
  db.names.get(report.author_id)
}

// Returns none if this user may not see the number.
pub fn phone(user: User, stored: Private<Phone>) -> Phone? {
  claim if result is not none {
    stored.owner == user.id or user.role >= Role.coordinator.rank()
  }

  if stored.owner != user.id and not is_coordinator(user.role) { return none }
  stored.read(private_rows.read_as(stored.owner))
}
