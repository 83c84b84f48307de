// What the tests share. mail_helpers.tests adds followers, and screens/report_helpers.tests works
// the report form.
import calls { Edit, ExportCall }
import test_server
import test_tabs { BrowserTab }
import time
import server/scenarios { TestClient, move_clock, wait }
import ../share/places { ListedPoint, Point }
import ../share/sightings { Ice, Sighting, Water }
import ./assignments
import ./people { invited }
import ./points
import ./reports { NewReport }
import ./state { Report, SavedPoint, State }

// The test river, going downstream. Only the bluff isn't a settlement.
const test_points: List<Point> = [
  Point { name: "Aniak", mile: 0 },
  Point { name: "Kalskag", mile: 30 },
  Point { name: "Bluff", mile: 50, kind: :lookout },
  Point { name: "Tuluksak", mile: 90 },
  Point { name: "Bethel", mile: 140 },
]

pub const point_names: List<Text> = test_points.map(it => Text(it.name))

// The test river as it would be saved, for a test that needs no server. Each sighting comes with
// its point's name, and a point's id is that name in lower case.
pub fn river_with(sightings: [(Text, Sighting)]) -> State {
  var db = State {}
  for point in test_points {
    db.points.insert(point.name.lower_ascii(), SavedPoint { point })
  }

  for (name, sighting) in sightings { save(edit db, name.lower_ascii(), sighting) }
  db
}

// Saves a report straight into the table, with an id that sorts after the earlier ones.
pub fn save(edit db: State, point_id: Str, sighting: Sighting, is_withdrawn: Bool = false) {
  db.reports.insert(db.reports.size().zero_pad(4), Report {
    point_id,
    sighting,
    note: "A note",
    author_id: "ann",
    received_at: sighting.seen_at,
    is_withdrawn,
  })
}

// The test river on a scene's server, with Cora as its coordinator.
pub type TestRiver { pub cora: TestClient, pub ids: Map<Text, Text> }

pub fn TestRiver.new() -> TestRiver {
  var river = TestRiver { cora: invited("cora", :coordinator).0, ids: Map() }

  // They're added out of order, so that nothing can pass by relying on their ids.
  for i in [4, 1, 0, 3, 2] {
    point = test_points[i]
    river.ids[point.name] = river.cora.send(Server.points.add(point))
  }

  river
}

pub fn TestRiver.id(self, name: Str) -> Text { @ids.get(name) else panic("there's no such point") }

// The point that began with this name, as it is now.
pub fn TestRiver.listed(self, name: Str) -> ListedPoint {
  found =
    @cora.send(Server.assignments.list()).rows.first_where(it => it.id == @id(name)) else never
  ListedPoint { id: found.id, point: found.point }
}

pub fn TestRiver.change(self, name: Str, point: Point) {
  _ = @cora.send(Server.points.update(@id(name), Edit.of(@listed(name).point, point)))
}

// Returns a new observer who is assigned to these points, and their account's id.
pub fn TestRiver.observer(self, name: Str, assigned_to: [Str]) -> (TestClient, Text) {
  (client, id) = invited(name)
  for point_name in assigned_to { @cora.send(Server.assignments.add(@id(point_name), id)) }
  (client, id)
}

// The call that reports what was seen at a point, this long ago.
pub fn TestRiver.report(
  self,
  name: Str,
  ice: Ice,
  water: Water,
  ago: Duration = 0s,
) -> ExportCall<Text> {
  seen_at = if ago == 0s { none } else { some(Clock.now() - ago) }
  Server.reports.send(NewReport { point_id: @id(name), ice, water, seen_at })
}

// The test river, with Ann reporting for every point. Times count from `start`.
pub data WatchedRiver { river: TestRiver, ann: TestClient, start: Moment }

pub fn WatchedRiver.new() -> WatchedRiver {
  river = TestRiver()
  (ann, _) = river.observer("ann", point_names)
  WatchedRiver { river, ann, start: Clock.now() }
}

// Returns the report's id.
pub fn WatchedRiver.report(self, name: Str, water: Water, ago: Duration = 0s) -> ignorable Text {
  @ann.send(@river.report(name, :solid, water, ago))
}

// Kalskag is rising and Tuluksak falling. Returns the id of Tuluksak's report.
pub fn WatchedRiver.report_jam(self) -> ignorable Text {
  @report("Kalskag", :rising)
  @report("Tuluksak", :falling)
}

// Tuluksak reports falling at hour 0, and never again. Kalskag reports rising and Bethel steady,
// then and every six hours. This plays the part of that from `since` until `end`.
pub fn WatchedRiver.report_long_jam_until(self, end: Duration, since: Duration = 0s) {
  for hour in 0..24 by 6 {
    if 1h * hour < since or end <= 1h * hour { continue }
    if hour == 0 { @report("Tuluksak", :falling) } else { @wait_until(1h * hour) }
    @report("Kalskag", :rising)
    @report("Bethel", :steady)
  }

  @wait_until(end)
}

pub fn WatchedRiver.wait_until(self, elapsed: Duration) { wait(@start + elapsed - Clock.now()) }

// This is quicker than waiting, and the server looks at the river just once, as it settles.
pub fn WatchedRiver.skip_to(self, elapsed: Duration, settle: Duration = 5s) {
  move_clock(@start + elapsed - Clock.now())
  wait(settle)
}

pub fn moment(text: Str) -> Moment { time.parse(text) else panic("that isn't a time") }

pub fn set_clock(text: Str) { move_clock(moment(text) - Clock.now()) }

// From now on this query fails, and the rest get through. If it's `optional`, the page needn't ask
// it.
pub fn lose_only(tab: BrowserTab, query: Str, optional: Bool = false) {
  tab.set_network(:lost_request(test_server.every_time), only: "/_calls/{query}", optional)

  // Changes to every query come in one reply, which only leaves out one that the page has asked for
  // afresh, and given up on.
  tab.hide()
  tab.show()
  wait(10s)
}
