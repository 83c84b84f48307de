import test_tabs { css }
import server/scenarios
import ./helpers { TestRiver }
import ./main { play }
import ./people

test "a coordinator sees whom to call, starting inside a bracket" with scenarios, test_tabs {
  play(() => {
    river = TestRiver()
    (ann, _) = river.observer("ann", ["Kalskag", "Bluff", "Bethel"])
    _ = ann.send(river.report("Bluff", :moving, :rising))
    _ = ann.send(river.report("Bethel", :solid, :falling))
    tab = river.observer("bo", ["Tuluksak"]).0.open_tab("/account")
    tab.type("Phone", "907-555-0142")
    tab.click("Save number")
    river.cora.send(Server.people.set_disabled(river.observer("di", ["Aniak"]).1, true))

    desk = river.cora.open_tab("/people")
    expect desk.texts(css(".calls li")) == [
      "Tuluksak In a bracket No reports yet bo · 907-555-0142",
      "Aniak No reports yet Assign an observer",
      "Kalskag No reports yet ann · ann@example.com",
    ]
    expect desk.texts(css("tbody tr")) == [
      "Admin admin@example.com admin",
      "ann ann@example.com observer Kalskag, Bluff, Bethel",
      "bo bo@example.com observer 907-555-0142 Tuluksak",
      "cora cora@example.com coordinator",
      "di di@example.com observer Disabled Aniak",
    ]
  })
}
