import test_tabs { css, open_tab }
import server/scenarios { becomes_true }
import ./account { joined, signed_in }
import ./helpers { TestRiver }
import ./main { play }

with scenarios

test "a practice is labeled for everyone, and leaves nothing behind" with test_tabs {
  play(() => {
    desk = signed_in("admin").open_tab("/points")
    desk.click("Load a practice river")
    visitor = open_tab("/")
    expect visitor.is_visible("This is a practice.") and not visitor.is_visible("End the practice")
    expect visitor.texts(css(".jam-card .names")) == ["Kalskag", "Tuluksak", "Akiak"]

    desk.click("End the practice")
    desk.click("Erase it all")
    expect becomes_true(3s, () => visitor.count(css(".practice, .jam-card, .place")) == 0)
    visitor.click("Log")
    expect visitor.is_visible("There are no reports yet.")
  })
}

test "a real river can't be turned into a practice, or erased as one" {
  play(() => {
    river = TestRiver()
    expect river.cora.send(Server.practice.start()) fails e
      and e.message.contains("already has points")
    expect river.cora.send(Server.practice.end()) fails e and e.message.contains("already ended")
  })
}

test "only a coordinator starts or ends a practice" {
  play(() => {
    ann = joined("ann")
    expect ann.send(Server.practice.start()) fails e and e.kind is :forbidden
    signed_in("admin").send(Server.practice.start())
    expect ann.send(Server.practice.end()) fails e and e.kind is :forbidden
  })
}
