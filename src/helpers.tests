// What the scenes share.
import calls { Edit, ExportCall }
import test_server
import test_tabs { BrowserTab }
import time
import server/scenarios { TestClient, move_clock, wait }
import ../share/places { ListedPoint, Point }
import ../share/sightings { Ice, Water }
import ./assignments
import ./people { invited }
import ./points
import ./reports { NewReport }

// The test river's points, going downstream.
pub const point_names: List<Text> = ["Aniak", "Kalskag", "Bluff", "Tuluksak", "Bethel"]

// Cora coordinates five points, of which only the bluff isn't a settlement.
pub type TestRiver { pub cora: TestClient, pub ids: Map<Text, Text> }

pub fn TestRiver.new() -> TestRiver {
  var river = TestRiver { cora: invited("cora", :coordinator).0, ids: Map() }

  // They're added out of order, so that nothing can pass by relying on their ids.
  for point in [
    Point { name: "Bethel", mile: 140 },
    Point { name: "Kalskag", mile: 30 },
    Point { name: "Aniak", mile: 0 },
    Point { name: "Tuluksak", mile: 90 },
    Point { name: "Bluff", mile: 50, kind: :lookout },
  ] {
    river.ids[point.name] = river.cora.send(Server.points.add(point))
  }

  river
}

pub fn TestRiver.id(self, name: Str) -> Text { @ids.get(name) else panic("there's no such point") }

// The point that began with this name, as it is now.
pub fn TestRiver.listed(self, name: Str) -> ListedPoint {
  found = @cora.send(Server.assignments.list()).first_where(it => it.id == @id(name)) else never
  ListedPoint { id: found.id, point: found.point }
}

pub fn TestRiver.change(self, name: Str, point: Point) {
  _ = @cora.send(Server.points.update(@id(name), Edit.of(@listed(name).point, point)))
}

// Returns a new observer who is assigned to these points, and their account's id.
pub fn TestRiver.observer(self, name: Str, assigned_to: [Str]) -> (TestClient, Text) {
  (client, id) = invited(name)
  for point_name in assigned_to { @cora.send(Server.assignments.add(@id(point_name), id)) }
  (client, id)
}

// The call that reports what was seen at a point, this long ago.
pub fn TestRiver.report(
  self,
  name: Str,
  ice: Ice,
  water: Water,
  ago: Duration = 0s,
) -> ExportCall<Text> {
  seen_at = if ago == 0s { none } else { some(Clock.now() - ago) }
  Server.reports.send(NewReport { point_id: @id(name), ice, water, seen_at })
}

// The test river, with Ann reporting for every point. Times count from `start`.
pub data WatchedRiver { river: TestRiver, ann: TestClient, start: Moment }

pub fn WatchedRiver.new() -> WatchedRiver {
  river = TestRiver()
  (ann, _) = river.observer("ann", point_names)
  WatchedRiver { river, ann, start: Clock.now() }
}

// Returns the report's id.
pub fn WatchedRiver.report(self, name: Str, water: Water, ago: Duration = 0s) -> ignorable Text {
  @ann.send(@river.report(name, :solid, water, ago))
}

// Kalskag is rising and Tuluksak falling. Returns the id of Tuluksak's report.
pub fn WatchedRiver.report_jam(self) -> ignorable Text {
  @report("Kalskag", :rising)
  @report("Tuluksak", :falling)
}

// Tuluksak reports falling at hour 0, and never again. Kalskag reports rising and Bethel steady,
// then and every six hours. This plays the part of that from `since` until `end`.
pub fn WatchedRiver.report_long_jam_until(self, end: Duration, since: Duration = 0s) {
  for hour in 0..24 by 6 {
    if 1h * hour < since or end <= 1h * hour { continue }
    if hour == 0 { @report("Tuluksak", :falling) } else { @wait_until(1h * hour) }
    @report("Kalskag", :rising)
    @report("Bethel", :steady)
  }

  @wait_until(end)
}

pub fn WatchedRiver.wait_until(self, elapsed: Duration) { wait(@start + elapsed - Clock.now()) }

// This is quicker than waiting, and the server looks at the river just once, as it settles.
pub fn WatchedRiver.skip_to(self, elapsed: Duration, settle: Duration = 5s) {
  move_clock(@start + elapsed - Clock.now())
  wait(settle)
}

pub fn moment(text: Str) -> Moment { time.parse(text) else panic("that isn't a time") }

pub fn set_clock(text: Str) { move_clock(moment(text) - Clock.now()) }

// From now on this query fails, and the rest get through. If it's `optional`, the page needn't ask
// it.
pub fn lose_only(tab: BrowserTab, query: Str, optional: Bool = false) {
  tab.set_network(:lost_request(test_server.every_time), only: "/_calls/{query}", optional)

  // Changes to every query come in one reply, which only leaves out one that the page has asked for
  // afresh, and given up on.
  tab.hide()
  tab.show()
  wait(10s)
}
