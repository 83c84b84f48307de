// Where a coordinator lists the points.
import icons { Icon }
import extra/data_table
import ../../src/points
import ./layout { Layout }
import ./place { Place }
import ./point_forms { NewPointDialog }

view PointsScreen() at "/points" in Layout {
  live listed = await Server.points.list()
  live columns = [data_table.column("point.name", "Point", sortable: false)]
  live table = data_table.table(@listed, row => row.id, @columns)
  var is_adding = false

  <title>"Points"</title>
  <header>
    <hgroup>
      <h1>"Points"</h1>
      <p>
        "In order down the river. List every settlement, even one with no observer, so that it's named when a jam is near."
      </p>
    </hgroup>
    <button class="primary" on.click={@is_adding = true}>
      <Icon name={icons.plus}/>"Add a point"
    </button>
  </header>
  <data_table.Table table={@table} label="Points" empty="There are no points yet.">
    view cell(row, _field) { <Place point={row.point}/> }
  </data_table.Table>
  <data_table.Footer table={@table}/>
  if @is_adding { <NewPointDialog on.close={@is_adding = false}/> }
}
