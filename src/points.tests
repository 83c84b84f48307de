import test_tabs { BrowserTab, css }
import server/scenarios { anonymous }
import ./account { joined, signed_in }
import ./main { play }
import ./river
import ./overview

with scenarios

fn add_by_form(tab: BrowserTab, name: Str, mile: Str) {
  tab.click("Add a point")
  tab.type("Name", name)
  tab.type("River mile", mile)
  tab.click("Add")
}

test "points are listed down the river, whatever order they were added in" with test_tabs {
  play(() => {
    tab = signed_in("admin").open_tab("/points")
    add_by_form(tab, "Bethel", "100")
    add_by_form(tab, "Tuluksak", "9.5")
    add_by_form(tab, "Akiak", "20")
    expect tab.texts(css("tbody .place"))
      == ["Tuluksak Mile 9.5", "Akiak Mile 20", "Bethel Mile 100"]
  })
}

test "a point can't take another's mile or name, or be off the river" with test_tabs {
  (name, mile, refusal) = each(
    ("Akiak", "100", "Bethel is already at that mile."),
    ("bethel ", "20", "There's already a point with that name."),
    ("Akiak", "-1", "Enter a mile from 0 to 2,500."),
  )
  play(() => {
    tab = signed_in("admin").open_tab("/points")
    add_by_form(tab, "Bethel", "100")
    add_by_form(tab, name, mile)
    expect tab.is_visible(refusal)
    expect anonymous().send(Server.overview.current()).points.size == 1
  })
}

test "a coordinator names the river, moves a point and removes another" with test_tabs {
  play(() => {
    tab = signed_in("admin").open_tab("/points")
    tab.click("Name the river")
    tab.type("The river's name", "Kuskokwim")
    tab.click("Save")
    expect anonymous().send(Server.river.name()) == "Kuskokwim"

    add_by_form(tab, "Bethel", "10")
    add_by_form(tab, "Akiak", "20")
    tab.click("Edit Bethel")
    tab.type("River mile", "20")
    tab.click("Save")
    expect tab.is_visible("Akiak is already at that mile.")
    tab.type("River mile", "30")
    tab.click("Save")
    expect tab.texts(css("tbody .place")) == ["Akiak Mile 20", "Bethel Mile 30"]

    tab.click("Remove Akiak")
    tab.click("Remove")
    expect tab.texts(css("tbody .place")) == ["Bethel Mile 30"]
  })
}

test "a screen that's out of date can't undo another coordinator's edit, or remove it unseen" {
  play(() => {
    (admin, first) = (signed_in("admin"), Point { name: "Akiak", mile: 20 })
    id = admin.send(Server.points.add(first))
    _ = admin.send(Server.points.update(id, Edit.of(first, Point { ..first, mile: 25 })))
    editing = Server.points.update(id, Edit.of(first, Point { ..first, mile: 30 }))
    expect admin.send(editing) fails e and e.code == "changed_elsewhere"
    removing = Server.points.remove(Seen.of(ListedPoint { id, point: first }))
    expect admin.send(removing) fails e and e.code == "changed_elsewhere"
  })
}

test "only a coordinator sets up the river" {
  play(() => {
    (ann, point) = (joined("ann"), Point { name: "Akiak", mile: 20 })
    expect anonymous().send(Server.points.add(point)) fails e and e.kind is :signed_out
    expect ann.send(Server.points.add(point)) fails e and e.kind is :forbidden

    id = signed_in("admin").send(Server.points.add(point))
    removing = Server.points.remove(Seen.of(ListedPoint { id, point }))
    expect ann.send(removing) fails e and e.kind is :forbidden
    expect ann.send(Server.points.update(id, Edit.of(point, point))) fails e
      and e.kind is :forbidden
    expect ann.send(Server.river.rename(Edit.of("The river", "Mine"))) fails e
      and e.kind is :forbidden
  })
}
