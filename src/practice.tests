import test_tabs { css, open_tab }
import server/scenarios { becomes_true, checkpoint, set_peer, wait }
import ../share/places { Point }
import ./account { joined, signed_in }
import ./assignments
import ./follows
import ./helpers { TestRiver }
import ./main { play }
import ./points

with scenarios

test "a practice is labeled for everyone, and leaves nothing behind" with test_tabs {
  play(() => {
    desk = signed_in("admin").open_tab("/points")
    desk.click("Load a practice river")
    visitor = open_tab("/")
    expect visitor.is_visible("This is a practice.") and not visitor.is_visible("End the practice")
    expect visitor.texts(css(".jam-card .names")) == ["Kalskag", "Tuluksak", "Akiak"]

    desk.click("End the practice")
    desk.click("Erase it all")
    expect becomes_true(3s, () => visitor.count(css(".practice, .jam-card, .place")) == 0)
    visitor.click("Log")
    expect visitor.is_visible("There are no reports yet.")
  })
}

test "a real river can't be turned into a practice, or erased as one" {
  play(() => {
    river = TestRiver()
    expect river.cora.send(Server.practice.start()) fails e
      and e.message.contains("already has points")
    expect river.cora.send(Server.practice.end()) fails e and e.message.contains("already ended")
  })
}

test "only a coordinator starts or ends a practice" {
  play(() => {
    ann = joined("ann")
    expect ann.send(Server.practice.start()) fails e and e.kind is :forbidden
    signed_in("admin").send(Server.practice.start())
    expect ann.send(Server.practice.end()) fails e and e.kind is :forbidden
  })
}

test "a practice's mail says what it is, and ends with the practice" {
  set_time_limit(120s)
  is_relay_down = each(false, true)
  play(() => {
    (admin, since) = (signed_in("admin"), checkpoint())
    if is_relay_down { set_peer("smtp", :down) }
    admin.send(Server.practice.start())
    akiak = admin.send(Server.assignments.list()).rows.first_where(it => it.point.name == "Akiak")
    admin.send(Server.follows.start(akiak?.id else never))
    wait(2m)
    admin.send(Server.practice.end())
    set_peer("smtp", :ok, optional: true)
    _ = admin.send(Server.points.add(Point { name: "Akiak", mile: 237 }))
    wait(15m)
    expect admin.send(Server.follows.mine())?.points == some([])

    mails = since.outgoing_calls("MAIL")
    expect mails.map(it => it.header("subject"))
      == if is_relay_down { [] } else { ["PRACTICE: Possible jam near Akiak"] }
    expect mails.all(
      it => it.body.starts_with(
        "This is a practice. The reports are made up, and say nothing about the real river."
      )
    )
  })
}
