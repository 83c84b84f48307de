// Where a coordinator lists the points, and assigns their observers.
import calls
import icons { Icon }
import extra/data_table
import widgets/dialog
import ../../share/places { ListedPoint }
import ../../src/assignments
import ../../src/people
import ../../src/points
import ../../src/river
import ./layout { Layout }
import ./observer_picker { ObserverPicker }
import ./place { Place }
import ./point_forms { EditPointDialog, NewPointDialog, RiverNameDialog }
import ./practice_controls { PracticeBanner, PracticeOffer }
import ./which_river { River }

view PointsScreen() at "/points" in Layout {
  live listed = await Server.assignments.list()
  live everyone = await Server.people.list()
  live river_name = await Server.river.name()
  live columns = [
    data_table.column("point.name", "Point", sortable: false, width: 240),
    data_table.column("observers", "Observers", cell_class: "wrap", has_data: false),
    data_table.actions_column("Changes", width: 104),
  ]
  live table = data_table.table(@listed.rows, row => row.id, @columns)
  var is_adding = false
  var is_naming = false

  <title>"Points"</title>

  // Here even an empty list is about one river, since the screen says that it has no points yet.
  <PracticeBanner river={River(@listed.is_practice)}/>
  <header>
    <hgroup>
      <h1>"Points"</h1>
      <p>"{@river_name}, from upstream to downstream"</p>
    </hgroup>
    <button on.click={@is_naming = true}>"Name the river"</button>
    <button class="primary" on.click={@is_adding = true}>
      <Icon name={icons.plus}/>"Add a point"
    </button>
  </header>
  <p class="muted">
    "List every settlement, even with no observer, so that it's named when a jam is near."
  </p>
  <data_table.Table table={@table} label="Points" empty="There are no points yet.">
    view cell(row, field) {
      match field {
        "actions" => <PointButtons listed={ListedPoint { id: row.id, point: row.point }}/>
        "observers" => <ObserverPicker assignment={row} everyone={@everyone}/>
        else => <Place id={row.id} point={row.point}/>
      }
    }
  </data_table.Table>
  <data_table.Footer table={@table}/>
  if @listed.rows.is_empty() { <PracticeOffer/> }
  if @is_adding { <NewPointDialog on.close={@is_adding = false}/> }
  if @is_naming {
    <RiverNameDialog name={@river_name} on.close={@is_naming = false}/>
  }
}

view PointButtons(listed: ListedPoint) {
  live name = listed.point.name
  live decision = calls.deciding_on(listed)
  var is_editing = false

  <div class="row-buttons">
    <button class="ghost icon" aria-label="Edit {@name}" on.click={@is_editing = true}>
      <Icon name={icons.pencil}/>
    </button>
    <button
      class="ghost icon"
      aria-label="Remove {@name}"
      on.click={
        if await dialog.confirm("Remove {@name}?", accept: "Remove", is_destructive: true) {
          await Server.points.remove(@decision.seen)
        }
      }
    >
      <Icon name={icons.trash_2}/>
    </button>
  </div>
  if @is_editing {
    <EditPointDialog listed={listed} on.close={@is_editing = false}/>
  }
}
