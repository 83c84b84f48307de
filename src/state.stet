// What the server saves, and the rules that it follows. Rows are held in memory, and each change is
// synced to a log on disk before the reply is sent.
import server/members
import server/saved_state
import server/store
import ../share/places { PlaceName, Point }
import ./roles { Role }

// A form shows the message that follows each `where`.
pub type UserName = Text
  where not it.is_blank() and it.char_count() <= 100, "Enter a name of up to 100 characters."

pub data SavedPoint { point: Point, observer_ids: List<Text> = [] }

pub data PointIndexes { mile: store.Index<Int> }

pub PointIndexes is store.Indexes<Text, SavedPoint> {
  // No two points share a mile, so they have one order down the river.
  fn add_keys(edit self, _id: Text, saved: SavedPoint) { @mile.add_unique(saved.point.mile.units) }
}

pub type State {
  pub river_name: PlaceName = "The river",
  pub names: store.Table<Text, UserName> = store.Table(),  // by user id
  pub points: store.Table<Text, SavedPoint, store.InMemory, PointIndexes> = store.Table(),
}

pub State is store.Tables

pub const database = saved_state.Database<State>.new()

// Users sign in with an email address that they've shown is theirs. Their session is in a cookie.
pub const store_options: saved_state.Options = saved_state.Options {
  members: members.Options {
    token_transport: :cookie,
    names: :confirmed_emails,
    // So that an admin who leaves can be removed by another. Any admin can then demote or disable
    // the rest, so say that in your README.
    top_role: Role.admin.rank(),
  },
}

pub State is saved_state.Stored {
  keeps_members = true
  keeps_jobs = true
  staff_role = Role.coordinator.rank()  // The lowest rank for an export that takes `Staff`.

  // This runs after every change, whichever mutation, job or sign-up made it. If a rule is broken,
  // nothing is saved. To add a rule, copy one of these, and test it in state.tests.
  fn rules(before: State, after: State, edit tx: saved_state.Tx) {
    State { river_name, names, points } = after
    is_coordinator = tx.role >= Role.coordinator.rank()

    only_own_name = names.all_changes(before.names, (member_id, _, _) => member_id == tx.user_id)
    tx.guard_rule("only a coordinator sets someone else's name", only_own_name or is_coordinator)

    is_same_river =
      river_name == before.river_name and points.all_changes(before.points, (_, _, _) => false)
    kept_river =
      tx.keeps_rule("only a coordinator sets up the river", is_same_river or is_coordinator)
    proved require kept_river
  }
}
