// What the server saves, and the rules that it follows. Rows are held in memory, and each change is
// synced to a log on disk before the reply is sent.
import server/members
import server/private_rows { Private }
import server/saved_state
import server/store
import ../share/places { PlaceName, Point }
import ../share/sightings { Note, Sighting }
import ../share/wording { Side }
import ./roles { Role }

// A form shows the message that follows each `where`.
pub type UserName = Text
  where not it.is_blank() and it.char_count() <= 100, "Enter a name of up to 100 characters."

pub type Phone = Text where it.char_count() <= 40, "Enter a number of up to 40 characters."

pub data SavedPoint { point: Point, observer_ids: List<Text> = [] }

pub data PointIndexes { mile: store.Index<Int> }

pub PointIndexes is store.Indexes<Text, SavedPoint> {
  // No two points share a mile, so they have one order down the river.
  fn add_keys(edit self, _id: Text, saved: SavedPoint) { @mile.add_unique(saved.point.mile.units) }
}

pub data Report {
  point_id: Text,
  sighting: Sighting,
  note: Note,
  author_id: Text,
  received_at: Moment,
  is_withdrawn: Bool = false,
}

pub data ReportIndexes {
  point: store.Index<Text>,
  seen: store.Index<Moment>,
  point_and_seen: store.Index<(Text, Moment)>,
  author_and_point: store.Index<(Text, Text)>,
}

pub ReportIndexes is store.Indexes<Text, Report> {
  fn add_keys(edit self, _id: Text, report: Report) {
    @point.add(report.point_id)
    @seen.add(report.sighting.seen_at)
    @point_and_seen.add((report.point_id, report.sighting.seen_at))
    @author_and_point.add((report.author_id, report.point_id))
  }
}

// A mark that names a settlement. It has no names or times, since a change in those isn't news.
pub data Naming { is_confirmed: Bool, upper_id: Text, lower_id: Text, side: Side }

// `told` is the marks in the last mail that the relay took. `is_unsure` says that it may have taken
// a later one, so that there's no knowing what the follower read last.
pub data Follow { told: List<Naming> = [], is_unsure: Bool = false }

pub fn Follow.has_been_told(self, marks: [Naming]) -> Bool {
  claim result == (not @is_unsure and every mark: Naming { marks.has(mark) == @told.has(mark) })

  not @is_unsure and marks.all(mark => @told.has(mark)) and @told.all(mark => marks.has(mark))
}

pub type State {
  pub river_name: PlaceName = "The river",
  pub is_practice: Bool = false,
  pub names: store.Table<Text, UserName> = store.Table(),         // by user id
  pub phones: store.Table<Text, Private<Phone>> = store.Table(),  // by user id
  pub points: store.Table<Text, SavedPoint, store.InMemory, PointIndexes> = store.Table(),
  pub reports: store.Table<Text, Report, store.InMemory, ReportIndexes> = store.Table(),

  // The report that was last saved of each sighting, by its observer, its point and its form's key.
  pub report_ids: store.Table<(Text, Text, Text), Text> = store.Table(),
  pub follows: store.Table<(Text, Text), Follow> = store.Table(),  // by point id and user id

  // When the next mail may go, by the same keys. A pause outlasts a follow that's stopped.
  pub paused_until: store.Table<(Text, Text), Moment> = store.Table(),
}

pub State is store.Tables

pub const database = saved_state.Database<State>.new()

// Users sign in with an email address that they've shown is theirs. Their session is in a cookie.
pub const store_options: saved_state.Options = saved_state.Options {
  members: members.Options {
    token_transport: :cookie,
    names: :confirmed_emails,
    // So that an admin who leaves can be removed by another. Any admin can then demote or disable
    // the rest.
    top_role: Role.admin.rank(),
  },
}

pub State is saved_state.Stored {
  keeps_members = true
  keeps_jobs = true
  staff_role = Role.coordinator.rank()  // The lowest rank for an export that takes `Staff`.

  // This runs after every change, whichever mutation, job or sign-up made it. If a rule is broken,
  // nothing is saved. To add a rule, copy one of these, and test it in state.tests.
  fn rules(before: State, after: State, edit tx: saved_state.Tx) {
    State {
      river_name,
      is_practice,
      names,
      phones,
      points,
      reports,
      follows,
      report_ids: _,
      paused_until: _,
    } = after

    is_coordinator = tx.role >= Role.coordinator.rank()

    only_own_name = names.all_changes(before.names, (member_id, _, _) => member_id == tx.user_id)
    tx.guard_rule("only a coordinator sets someone else's name", only_own_name or is_coordinator)

    only_own_phone = phones.all_changes(before.phones, (id, _, _) => id == tx.user_id)
      and phones.all_new_values(before.phones, phone => phone.owner, id => id == tx.user_id)
    kept_phones = tx.keeps_rule("only its owner sets a phone number", only_own_phone)
    proved require kept_phones

    is_same_river = river_name == before.river_name
      and is_practice == before.is_practice
      and points.all_changes(before.points, (_, _, _) => false)
    kept_river =
      tx.keeps_rule("only a coordinator sets up the river", is_same_river or is_coordinator)
    proved require kept_river

    by_assigned = reports.all_new_values(
      before.reports,
      report => (report.author_id, report.point_id),
      ((author_id, point_id)) => author_id == tx.user_id and after.is_assigned(author_id, point_id),
    )
    kept_assigned =
      tx.keeps_rule("observers report as themselves, at their own points", by_assigned)
    proved require kept_assigned

    already_seen = reports.all_new_values(
      before.reports,
      report => report.sighting.seen_at,
      seen_at => seen_at <= tx.now,
    )
    kept_seen = tx.keeps_rule("nobody reports what they haven't seen yet", already_seen)
    proved require kept_seen

    only_withdrawn = reports.all_changes(before.reports, (_, old_report, new_report) => {
      previous = old_report else return true
      new_report == Report { ..previous, is_withdrawn: true }
    })

    ends_practice = before.is_practice and not is_practice
    kept_record =
      tx.keeps_rule("a report is never edited or erased", only_withdrawn or ends_practice)
    proved require kept_record

    stays_apart = match (before.is_practice, is_practice) {
      (false, true) => before.points.size() == 0
      (true, false) => reports.size() == 0
      else => true
    }

    kept_apart = tx.keeps_rule("made-up reports never mix with real ones", stays_apart)
    proved require kept_apart

    only_own = reports.all_old_rows(before.reports, report => {
      report.author_id == tx.user_id and before.is_assigned(tx.user_id, report.point_id)
    })

    kept_own = tx.keeps_rule(
      "only its observer or a coordinator withdraws a report",
      only_own or is_coordinator,
    )
    proved require kept_own

    own_choice = follows.all_changes(before.follows, ((point_id, user_id), old_row, new_row) => {
      user_id == tx.user_id
        or if new_row is none { not after.is_settlement(point_id) } else { old_row is not none }
    })

    kept_choice = tx.keeps_rule("nobody follows or stops for anyone else", own_choice)
    proved require kept_choice
  }

  fn invariants(before: State, after: State, edit checks: saved_state.Checks) {
    State { points, reports, follows, .. } = after
    has_point =
      reports.all_new_values(before.reports, report => report.point_id, id => points.has(id))
    none_left = points.all_changes(
      before.points,
      (id, _, _) => points.has(id) or reports.count_by(it => it.point, id) == 0,
    )
    kept_points = checks.keeps_rule("every report's point is listed", has_point and none_left)
    proved require kept_points

    of_settlements = follows.all_changes(
      before.follows,
      ((point_id, _), old_row, _) => old_row is not none or after.is_settlement(point_id),
    )
    none_outlast = points.all_changes(
      before.points,
      (id, _, _) => after.is_settlement(id)
        or not before.is_settlement(id)
        or follows.count_under(id) == 0,
    )
    kept_follows =
      checks.keeps_rule("only settlements are followed", of_settlements and none_outlast)
    proved require kept_follows
  }
}

pub fn State.is_assigned(self, user_id: Str, point_id: Str) -> Bool {
  // The rules and the mutations both call this, so only this claim would notice a mistake in it.
  claim result
    == (@points.row(point_id) is some(row) and any id in row.observer_ids { id == user_id })

  saved = @points.get(point_id) else return false
  saved.observer_ids.has(user_id)
}

pub fn State.is_settlement(self, point_id: Str) -> Bool {
  claim result == (@points.row(point_id) is some(row) and row.point.kind is :settlement)

  @points.get(point_id)?.point.kind == :settlement
}
