// The first screen, which anyone may see.
import ../../src/points
import ./layout { Layout }
import ./place { Place }

view RiverScreen() at "/" in Layout {
  live listed = await Server.points.list()

  <h1>"The river"</h1>
  <ol class="list">
    for row in @listed { <li><Place point={row.point}/></li> }
  </ol>
}
