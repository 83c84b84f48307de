// The river as a whole.
import calls { Edit }
import server/backend { Now, Staff, User }
import ../share/places { PlaceName }
import ./state { State }

export query name(db: State) -> PlaceName by anyone { db.river_name }

// The server's time, to the minute. Every page follows this, to tell when it has lost touch.
export query time(now: Now) -> Moment by anyone { now.round_down(1m) }

// For timing a report. A page doesn't follow this, or it would be sent every tick.
export query exact_time(_: User, now: Now) -> Moment { now }

export mutation rename(_: Staff, edit db: State, change: Edit<PlaceName>) -> PlaceName {
  db.river_name = change.over(db.river_name)
  db.river_name
}
