// The marks that name a settlement, as its followers are told of them.
import ../share/wording { Side }
import ./breakup/brackets { Settlements }
import ./overview { Overview, Warning }
import ./state { Naming }

spec fn is_on(side: Side, near: Settlements, position: Size) -> Bool {
  match side {
    :above => near.above == position
    :inside => near.inside.has(position)
    :below => near.below == position
  }
}

// This doesn't call `Mark.is_confirmed`, so that it would notice a mistake there.
spec fn tells_of(naming: Naming, shown: Overview, warning: Warning, position: Size) -> Bool {
  is_on(naming.side, warning.settlements, position)
    and naming.is_confirmed == (warning.mark.suspicion.unconfirmed_since is none)
    and shown.points.get(warning.mark.bracket.upper)?.id == naming.upper_id
    and shown.points.get(warning.mark.bracket.lower)?.id == naming.lower_id
}

// No mark is made up, and none that names the point at this position is left out.
spec fn are_namings_at(shown: Overview, position: Size, found: [Naming]) -> Bool {
  (every naming in found {
    any warning in shown.warnings { tells_of(naming, shown, warning, position) }
  })
    and every warning in shown.warnings {
      if any side: Side { is_on(side, warning.settlements, position) } {
        any naming in found { tells_of(naming, shown, warning, position) }
      }
    }
}

// These go downstream.
pub fn of(shown: Overview, point_id: Str) -> List<Naming> {
  claim match shown.points.find_where(it => it.id == point_id) {
    some(here) => are_namings_at(shown, here, result)
    none => result.is_empty()
  }

  position = shown.points.find_where(it => it.id == point_id) else return []
  shown.warnings
    .sorted_by(warning => warning.mark.bracket.upper)
    .filter_map(warning => naming_in(shown, warning, position))
}

fn naming_in(shown: Overview, warning: Warning, position: Size) -> Naming? {
  Naming {
    is_confirmed: warning.mark.is_confirmed(),
    upper_id: shown.points[warning.mark.bracket.upper].id,
    lower_id: shown.points[warning.mark.bracket.lower].id,
    side: try side_of(warning.settlements, position),
  }
}

fn side_of(near: Settlements, position: Size) -> Side? {
  if near.above == position { return :above }
  if near.below == position { return :below }
  if near.inside.has(position) { :inside } else { none }
}
