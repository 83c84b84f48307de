// The marks that name a settlement, as its followers are told of them.
import ../share/wording { Side }
import ./breakup/brackets { Settlements }
import ./overview { Overview, Warning }
import ./state { Naming }

// These go downstream.
pub fn of(shown: Overview, point_id: Str) -> List<Naming> {
  position = shown.points.find_where(it => it.id == point_id) else return []
  shown.warnings
    .sorted_by(warning => warning.mark.bracket.upper)
    .filter_map(warning => naming_in(shown, warning, position))
}

fn naming_in(shown: Overview, warning: Warning, position: Size) -> Naming? {
  Naming {
    is_confirmed: warning.mark.suspicion.unconfirmed_since is none,
    upper_id: shown.points[warning.mark.bracket.upper].id,
    lower_id: shown.points[warning.mark.bracket.lower].id,
    side: try side_of(warning.settlements, position),
  }
}

fn side_of(near: Settlements, position: Size) -> Side? {
  if near.above == position { return :above }
  if near.below == position { return :below }
  if near.inside.has(position) { :inside } else { none }
}
