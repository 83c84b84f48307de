import calls { Edit, Seen }
import server/scenarios { TestClient, anonymous }
import ../share/places { Point }
import ./account { signed_in }
import ./follows
import ./helpers { TestRiver }
import ./main { play }
import ./people { invited }
import ./practice
import ./assignments

with scenarios

fn followed_by(client: TestClient) -> List<Text> {
  (client.send(Server.follows.mine()) else never).points.map(it => Text(it.point.name))
}

test "each person follows just the settlements that they choose" {
  play(() => {
    (river, (ann, _), (bo, _)) = (TestRiver(), invited("ann"), invited("bo"))
    expect followed_by(ann) == []
    for name in ["Bethel", "Aniak", "Bethel"] { ann.send(Server.follows.start(river.id(name))) }
    bo.send(Server.follows.start(river.id("Bethel")))
    expect followed_by(ann) == ["Aniak", "Bethel"] and followed_by(river.cora) == []

    for _ in 0..2 { ann.send(Server.follows.stop(river.id("Bethel"))) }
    expect followed_by(ann) == ["Aniak"] and followed_by(bo) == ["Bethel"]
  })
}

test "a lookout can't be followed, and a visitor can't follow" {
  play(() => {
    river = TestRiver()
    expect river.cora.send(Server.follows.start(river.id("Bluff"))) fails e
      and e.message == "Only a settlement can be followed."
    expect river.cora.send(Server.follows.start("nowhere")) fails e and e.kind is :not_found
    expect anonymous().send(Server.follows.start(river.id("Aniak"))) fails e
      and e.kind is :signed_out
    expect anonymous().send(Server.follows.mine()) is none
  })
}

test "without mail settings, following is refused, but stopping isn't" {
  play(() => {
    river = TestRiver()
    river.cora.send(Server.follows.start(river.id("Aniak")))
    scenarios.start([each("SMTP=", "MAIL_FROM=", "SITE_URL=")])
    expect river.cora.send(Server.follows.start(river.id("Bethel"))) fails e
      and e.message == "This site can't send email yet."
    river.cora.send(Server.follows.stop(river.id("Aniak")))
    expect followed_by(river.cora) == []
  })
}

test "a follow survives a renaming or a move, and ends with its settlement" {
  play(() => {
    (river, (ann, _)) = (TestRiver(), invited("ann"))
    for name in ["Aniak", "Kalskag", "Bethel"] { ann.send(Server.follows.start(river.id(name))) }
    river.change("Aniak", Point { name: "Akiak", mile: 150 })
    expect followed_by(ann) == ["Kalskag", "Bethel", "Akiak"]

    river.change("Kalskag", Point { name: "Kalskag", mile: 30, kind: :lookout })
    river.change("Kalskag", Point { name: "Kalskag", mile: 30 })
    river.cora.send(Server.points.remove(Seen.of(river.listed("Bethel"))))
    expect followed_by(ann) == ["Akiak"] and scenarios.stored_rows("follows").size == 1
  })
}

test "ending a practice erases its follows" {
  play(() => {
    admin = signed_in("admin")
    admin.send(Server.practice.start())
    admin.send(Server.follows.start(admin.send(Server.assignments.list()).rows[0].id))
    expect scenarios.stored_rows("follows").size == 1
    admin.send(Server.practice.end())
    expect scenarios.stored_rows("follows") == []
  })
}
