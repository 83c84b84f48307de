// The river as a whole.
import calls { Edit }
import server/backend { Staff }
import ../share/places { PlaceName }
import ./state { State }

export query name(db: State) -> PlaceName by anyone { db.river_name }

export mutation rename(_: Staff, edit db: State, change: Edit<PlaceName>) -> PlaceName {
  db.river_name = change.over(db.river_name)
  db.river_name
}
