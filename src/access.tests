import calls { Edit }
import test_tabs
import server/access_test { Customer }
import server/scenarios { TestClient, anonymous, wait }
import server/two_worlds
import ../share/places { Mile, Point }
import ./account { joined, signed_in }
import ./assignments
import ./follows
import ./helpers { TestRiver }
import ./main { play }
import ./people { id_of, invited }
import ./phones
import ./points
import ./practice
import ./reports { NewReport }
import ./river

// This fails if a user can see or change what's another's, or use what's only for coordinators. It
// finds each export by itself, so only what's meant for everyone is listed.
test "each route keeps users apart" with scenarios {
  set_time_limit(5m)
  access_test.run(play_with_points, set_up_users, [
    :shared("/_calls/account/join"),
    :shared("/_calls/reset/*"),
    :shared("/_calls/overview/current"),
    :shared("/_calls/practice/is_on"),
    :shared("/_calls/reports/log"),
    :shared("/_calls/river/name"),
    :shared("/_calls/river/time"),
    :shared("/_calls/timeline/ending"),
    // Any settlement is anyone's to follow.
    :shared_input("POST /_calls/follows/start", "point_id"),
  ])
}

// The test above lets a `:shared` route send anything. These play a scene twice, changing only a
// secret, and fail if any route then sends an outsider something different.
test "only coordinators can tell what an observer's email address is" with scenarios {
  set_time_limit(5m)
  two_worlds.run(play, worlds => {
    (admin, bo) = (signed_in("admin"), outsider())
    _ = worlds.secretly_either(
      owner: admin,
      outsiders: [bo, anonymous()],
      () => admin.post_call(Server.people.invite("Ann", "ann@example.com", :observer)),
      () => admin.post_call(Server.people.invite("Ann", "amy@example.com", :observer)),
    )
  })
}

test "only coordinators can tell what an observer's name is" with scenarios {
  set_time_limit(5m)
  two_worlds.run(play, worlds => {
    (river, bo) = (TestRiver(), outsider())
    _ = worlds.secretly_either(
      owner: river.cora,
      outsiders: [bo, anonymous()],
      () => river.cora.post_call(Server.people.invite("Ann", "ann@example.com", :observer)),
      () => river.cora.post_call(Server.people.invite("Amy", "ann@example.com", :observer)),
    )
    everyone = river.cora.send(Server.people.list())
    ann = everyone.first_where(it => it.email == "ann@example.com") else never
    river.cora.send(Server.assignments.add(river.id("Aniak"), ann.id))
  })
}

test "only coordinators can tell what an observer's phone number is" with scenarios {
  set_time_limit(5m)
  two_worlds.run(play, worlds => {
    (river, bo) = (TestRiver(), outsider())
    (ann, _) = river.observer("ann", ["Aniak"])
    _ = ann.send(river.report("Aniak", :solid, :rising))
    _ = worlds.secretly_either(
      owner: ann,
      outsiders: [bo, anonymous()],
      () => ann.post_call(Server.phones.set_mine(Edit.of("", "555-0101"))),
      () => ann.post_call(Server.phones.set_mine(Edit.of("", "555-0202"))),
    )
  })
}

test "no observer or visitor can tell that someone else follows a settlement" with scenarios {
  set_time_limit(5m)
  two_worlds.run(play, worlds => {
    (river, bo) = (TestRiver(), outsider())
    (ann, _) = river.observer("ann", ["Kalskag", "Tuluksak"])
    _ = ann.send(river.report("Kalskag", :solid, :rising))
    _ = ann.send(river.report("Tuluksak", :solid, :falling))
    bo.send(Server.follows.start(river.id("Kalskag")))
    _ = worlds.secretly(
      owner: ann,
      outsiders: [bo, anonymous()],
      () => ann.post_call(Server.follows.start(river.id("Kalskag"))),
    )

    // By then both have been mailed, which mustn't show either.
    wait(2m)
  })
}

test "only coordinators are sent the name of someone else who reported" with scenarios, test_tabs {
  play(() => {
    river = TestRiver()
    (observer, id) = river.observer("wassilie", ["Aniak"])
    _ = observer.send(river.report("Aniak", :solid, :rising))
    for (client, may_know) in [(river.cora, true), (outsider(), false), (anonymous(), false)] {
      tab = client.open_tab("/")
      tab.click("Log")
      expect tab.received_text().contains("wassilie") == may_know
      expect not tab.received_text().contains(id)
    }
  })
}

// An observer who has tried the calls that `two_worlds` can't make up by itself.
fn outsider() -> TestClient {
  (bo, _) = invited("bo")
  _ = bo.post_call(Server.practice.start())
  _ = bo.post_call(Server.practice.end())
  _ = bo.post_call(Server.phones.set_mine(Edit.of("", "555-0101")))
  _ = bo.post_call(Server.river.rename(Edit.of("The river", "Yukon")))
  bo
}

// List what a lower role may use after `except`, so that a route that's added later is refused too.
const only_for_admins = """
  /_calls/people/* except /_calls/people/list /_calls/people/invite /_calls/people/withdraw
  /_calls/people/set_disabled
  """

// Each user has a point of their own to report for.
fn play_with_points(scene: fn()) {
  play(() => {
    admin = signed_in("admin")
    for i in 0..access_test.names.size {
      _ = admin.send(Server.points.add(Point { name: "Camp {i}", mile: Mile.units(i) }))
    }

    scene()
  })
}

// This is called for each of two users, on one server. If the test can't make an export work, it
// prints a line to add here, and a release waits for that.
fn set_up_users(name: Str) -> Customer {
  (user, signed_out, admin) = (joined(name), joined("old-{name}"), signed_in("admin"))
  expect signed_out.post("/_calls/sign_out", "").status() == 204
  ((clerk, _), (leaver, leaver_id)) =
    (invited("clerk-{name}", :coordinator), invited("left-{name}", :coordinator))

  turn = access_test.names.find(name) else never
  point_id = admin.send(Server.assignments.list()).rows[turn].id
  user_id = id_of(admin, name)
  for (client, id) in [(user, user_id), (leaver, leaver_id)] {
    admin.send(Server.assignments.add(point_id, id))
    _ = client.send(Server.reports.send(NewReport { point_id, ice: :solid, water: :steady }))
  }

  user.send(Server.follows.start(point_id))

  // This only works once, so it comes last, when the others can try it first.
  _ = admin.send(Server.points.add(Point { name: "Bluff {turn}", mile: Mile.units(100 + turn) }))

  Customer {
    people: [user],
    staff: [copy admin, copy clerk],  // They may see every user's data.
    staff_only: [
      "/_calls/assignments/*",
      "/_calls/people/*",
      "/_calls/points/*",
      "/_calls/practice/* except /_calls/practice/is_on",
      "/_calls/river/rename",
      "/_calls/whom_to_phone/*",
    ],
    refused: [(signed_out, "/_calls/account/my_email"), (clerk, only_for_admins)],
    leavers: [(leaver, admin.new_call(Server.people.set_disabled(leaver_id, true)))],
  }
}
