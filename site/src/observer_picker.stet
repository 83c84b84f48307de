// The field in which a coordinator chooses a point's observers.
import text_search
import widgets/combobox { MultiSelect, Option }
import ../../src/assignments { Assignment }
import ../../src/people { Person }

pub view ObserverPicker(assignment: Assignment, everyone: [Person]) {
  var typed = ""
  live chosen = everyone.filter(person => assignment.observer_ids.has(person.id)).map(option_for)
  live offered = everyone
    .filter(person => not person.is_disabled)
    .map(option_for)
    .filter(option => text_search.contains(option.label, @typed))

  // This compares with what the field shows, which lacks any observer who is newer than `everyone`.
  fn save(options: [Option]) {
    (before, after) = (@chosen.map(option => option.value), options.map(option => option.value))
    for id in after {
      if not before.has(id) { Server.assignments.add(assignment.id, id) }
    }

    for id in before {
      if not after.has(id) { Server.assignments.remove(assignment.id, id) }
    }
  }

  <MultiSelect
    aria-label="Observers at {assignment.point.name}"
    placeholder="Assign someone"
    chosen={@chosen}
    options={@offered}
    on.search={@typed = value}
    on.change={save(value)}
  >
    view chip(option) {
      person = everyone.first_where(it => it.id == option.value) else return
      {person.name}
      if person.is_disabled { " (disabled)" }
    }
  </MultiSelect>
}

// Anyone can join under any name, so the address is there to tell them apart.
fn option_for(person: Person) -> Option {
  Option { value: person.id, label: "{person.name} ({person.email})" }
}
