// What the scenes share.
import calls { Edit, ExportCall }
import test_server
import test_tabs { BrowserTab }
import server/scenarios { TestClient, wait }
import ../share/places { ListedPoint, Point }
import ../share/sightings { Ice, Water }
import ./assignments
import ./people { invited }
import ./points
import ./reports { NewReport }

// Cora coordinates five points, of which only the bluff isn't a settlement.
pub type TestRiver { pub cora: TestClient, pub ids: Map<Text, Text> }

pub fn TestRiver.new() -> TestRiver {
  var river = TestRiver { cora: invited("cora", :coordinator).0, ids: Map() }

  // They're added out of order, so that nothing can pass by relying on their ids.
  for point in [
    Point { name: "Bethel", mile: 140 },
    Point { name: "Kalskag", mile: 30 },
    Point { name: "Aniak", mile: 0 },
    Point { name: "Tuluksak", mile: 90 },
    Point { name: "Bluff", mile: 50, kind: :lookout },
  ] {
    river.ids[point.name] = river.cora.send(Server.points.add(point))
  }

  river
}

pub fn TestRiver.id(self, name: Str) -> Text { @ids.get(name) else panic("there's no such point") }

// The point that began with this name, as it is now.
pub fn TestRiver.listed(self, name: Str) -> ListedPoint {
  found = @cora.send(Server.assignments.list()).first_where(it => it.id == @id(name)) else never
  ListedPoint { id: found.id, point: found.point }
}

pub fn TestRiver.change(self, name: Str, point: Point) {
  _ = @cora.send(Server.points.update(@id(name), Edit.of(@listed(name).point, point)))
}

// Returns a new observer who is assigned to these points, and their account's id.
pub fn TestRiver.observer(self, name: Str, point_names: [Str]) -> (TestClient, Text) {
  (client, id) = invited(name)
  for point_name in point_names { @cora.send(Server.assignments.add(@id(point_name), id)) }
  (client, id)
}

// The call that reports what was seen at a point, this long ago.
pub fn TestRiver.report(
  self,
  name: Str,
  ice: Ice,
  water: Water,
  ago: Duration = 0s,
) -> ExportCall<Text> {
  seen_at = if ago == 0s { none } else { some(Clock.now() - ago) }
  Server.reports.send(NewReport { point_id: @id(name), ice, water, seen_at })
}

// From now on this query fails, and the rest get through. If it's `optional`, the page needn't ask
// it.
pub fn lose_only(tab: BrowserTab, query: Str, optional: Bool = false) {
  tab.set_network(:lost_request(test_server.every_time), only: "/_calls/{query}", optional)

  // Changes to every query come in one reply, which only leaves out one that the page has asked for
  // afresh, and given up on.
  tab.hide()
  tab.show()
  wait(10s)
}
