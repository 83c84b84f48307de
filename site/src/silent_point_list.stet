// The silent points, and the observers whom a coordinator can call about each.
import ../../src/assignments { Assignment }
import ../../src/overview { Overview }
import ../../src/people { Person }
import ./conditions { LastSeen }
import ./how_to_reach { HowToReach }

pub view SilentPointList(now: Overview, assigned: [Assignment], everyone: [Person]) {
  // A report from inside a bracket would narrow it, so those come first.
  live silent = List
    .filled_by(now.points.size, i => i)
    .filter(i => now.points[i].condition is :unknown(_))
    .sorted_by(i => not is_bracketed(now, i))

  if @silent.is_empty() { <p class="muted">"No point is silent."</p> }
  <ul class="list calls">
    for i in @silent key now.points[i].id {
      row = now.points[i]
      assignment = assigned.first_where(it => it.id == row.id) else continue
      <li>
        <div>
          <span class="row">
            <strong>{row.point.name}</strong>
            if is_bracketed(now, i) { <span class="badge danger">"In a bracket"</span> }
          </span>
          <small><LastSeen condition={row.condition} as_of={now.as_of}/></small>
        </div>
        <Contacts
          observers={everyone.filter(
            it => assignment.observer_ids.has(it.id) and not it.is_disabled
          )}
        />
      </li>
    }
  </ul>
}

fn is_bracketed(now: Overview, position: Int) -> Bool {
  now.warnings.any(it => it.mark.bracket.upper <= position <= it.mark.bracket.lower)
}

view Contacts(observers: [Person]) {
  <div class="contacts">
    if observers.is_empty() { <a href="/points">"Assign an observer"</a> }
    for person in observers {
      <p><HowToReach name={person.name} phone={person.phone} email={person.email}/></p>
    }
  </div>
}
