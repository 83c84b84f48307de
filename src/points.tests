import test_tabs { BrowserTab, css }
import server/scenarios { anonymous }
import ./account { joined, signed_in }
import ./main { play }

with scenarios

fn add_by_form(tab: BrowserTab, name: Str, mile: Str) {
  tab.click("Add a point")
  tab.type("Name", name)
  tab.type("River mile", mile)
  tab.click("Add")
}

test "points are listed down the river, whatever order they were added in" with test_tabs {
  play(() => {
    tab = signed_in("admin").open_tab("/points")
    add_by_form(tab, "Bethel", "100")
    add_by_form(tab, "Tuluksak", "9.5")
    add_by_form(tab, "Akiak", "20")
    expect tab.texts(css("tbody .place"))
      == ["Tuluksak Mile 9.5", "Akiak Mile 20", "Bethel Mile 100"]
  })
}

test "a point can't take another's mile or name, or be off the river" with test_tabs {
  (name, mile, refusal) = each(
    ("Akiak", "100", "Bethel is already at that mile."),
    ("bethel ", "20", "There's already a point with that name."),
    ("Akiak", "-1", "Enter a mile from 0 to 2,500."),
  )
  play(() => {
    tab = signed_in("admin").open_tab("/points")
    add_by_form(tab, "Bethel", "100")
    add_by_form(tab, name, mile)
    expect tab.is_visible(refusal)
    expect anonymous().send(Server.points.list()).size == 1
  })
}

test "only a coordinator adds a point" {
  play(() => {
    adding = Server.points.add(Point { name: "Akiak", mile: 20 })
    expect joined("ann").send(adding) fails e and e.kind is :forbidden
    expect anonymous().send(adding) fails e and e.kind is :signed_out
  })
}
