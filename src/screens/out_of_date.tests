// A page that has had no news of the river for five minutes says so.
import test_tabs { BrowserTab, css, open_tab, role }
import server/scenarios { becomes_true, move_clock, wait }
import ../helpers { TestRiver, lose_only }
import ../main { play }
import ./report_helpers { open_form }

with scenarios, test_tabs

const alert = "This page has had no news since Mar 1, 12:00 AM. The river may have changed."

test "a page that has lost touch says so, until it's back" {
  set_time_limit(120s)
  play(() => {
    tab = open_tab("/")
    wait(390s)
    expect tab.count(css("main .alert")) == 0
    tab.set_network(:offline)
    wait(6m)
    expect tab.is_visible(
      "This page has had no news since Mar 1, 12:06 AM. The river may have changed."
    )
    tab.set_network(:ok)
    expect becomes_true(1m, () => tab.count(css("main .alert")) == 0)
  })
}

test "a phone that wakes with no signal doesn't pass off last night's river as the present" {
  play(() => {
    river = TestRiver()
    _ = river.observer("ann", ["Aniak"]).0.send(river.report("Aniak", :solid, :steady, ago: 1h))
    tab = open_tab("/at/{river.id("Aniak")}")
    tab.set_network(:offline)
    move_clock(13h)  // A sleeping phone's timers stand still, but its clock goes on.
    wait(10s)
    expect tab.is_visible("Seen 1 hour ago") and tab.is_visible(alert)
  })
}

test "setting the device's clock back doesn't put off the alert" {
  set_time_limit(120s)
  play(() => {
    tab = open_tab("/report")
    tab.set_network(:offline)
    move_clock(-1h)
    wait(310s)
    expect alerts(tab) == [alert]
  })
}

type Meanwhile = watching | sleeping | going_back

test "every screen says when it has had no news for five minutes, however those pass" {
  set_time_limit(120s)
  (screen, meanwhile) = (each("Log", "People", "Points", "Report", "River"), each(Meanwhile.all))
  play(() => {
    river = TestRiver()
    tab = river.cora.open_tab("/at/{river.id("Aniak")}")
    tab.click(role(:link, screen))
    tab.set_network(:offline)
    let_pass(4m, meanwhile)
    if meanwhile is :going_back { tab.back() }
    wait(10s)
    expect not tab.is_visible(alert)

    let_pass(1m, meanwhile)
    wait(10s)
    expect alerts(tab) == [alert]
    tab.set_network(:ok)
    expect becomes_true(1m, () => tab.count(css("main .alert.warning")) == 0)
  })
}

fn let_pass(time: Duration, meanwhile: Meanwhile) {
  if meanwhile is :sleeping { move_clock(time) } else { wait(time) }
}

fn alerts(tab: BrowserTab) -> List<Text> { tab.texts(css("main .alert.warning")) }

test "an old river brings the alert, even though the server can still tell the time" {
  set_time_limit(120s)
  is_at_tuluksak = each(true, false)
  play(() => {
    river = TestRiver()
    (ann, _) = river.observer("ann", ["Kalskag", "Tuluksak"])
    _ = ann.send(river.report("Kalskag", :solid, :steady))
    _ = ann.send(river.report("Tuluksak", :solid, :falling))
    tab = open_tab(if is_at_tuluksak { "/at/{river.id("Tuluksak")}" } else { "/" })
    lose_only(tab, "overview/current")
    wait(2m)
    _ = ann.send(river.report("Kalskag", :solid, :rising))
    wait(2m)
    expect alerts(tab) == []
    wait(4m)
    expect alerts(tab) == [alert] and tab.count(css(".jam-card")) == 0

    tab.set_network(:ok)
    expect becomes_true(1m, () => tab.is_visible("Between Kalskag and Tuluksak"))
    expect alerts(tab) == []
  })
}

test "whichever query fails, a screen alerts just when what it shows of the present is old" {
  set_time_limit(120s)
  (address, lost, is_old) = each<(Str, Str, Bool)>(
    ("/", "overview/current", true),
    ("/", "timeline/ending", true),
    ("/", "river/time", false),
    ("/?until=2027-02-27T00:00:00Z", "overview/current", true),
    ("/?until=2027-02-27T00:00:00Z", "timeline/ending", false),
    ("/at/Aniak", "overview/current", true),
    ("/at/Aniak", "river/time", false),
    ("/people", "overview/current", true),
    ("/people", "whom_to_phone/list", true),
    ("/people", "river/time", false),
    ("/log", "river/time", true),
    ("/points", "river/time", true),
    ("/report", "river/time", true),
  )
  play(() => {
    river = TestRiver()
    tab = river.cora.open_tab(address.replace("Aniak", river.id("Aniak")))
    lose_only(tab, lost)
    move_clock(4m)
    wait(10s)
    expect alerts(tab) == []

    wait(70s)
    expect alerts(tab) == if is_old { [alert] } else { [] }
    tab.set_network(:ok)
    expect becomes_true(1m, () => alerts(tab) == [])
  })
}

test "Back to a river that can't be refreshed doesn't start its five minutes again" {
  set_time_limit(120s)
  play(() => {
    tab = open_tab("/at/{TestRiver().id("Aniak")}")
    tab.click("Log")
    wait(4m)
    tab.set_network(:offline)
    tab.back()
    wait(10s)
    lose_only(tab, "overview/current")
    expect tab.is_visible("Settlement at mile 0") and alerts(tab) == []
    wait(70s)
    expect alerts(tab) == [alert]

    // The log isn't out of date.
    tab.click("Log")
    expect becomes_true(10s, () => alerts(tab) == [])
  })
}

test "setting the server's clock back doesn't put off the alert for an old river" {
  set_time_limit(120s)
  play(() => {
    tab = open_tab("/at/{TestRiver().id("Aniak")}")
    lose_only(tab, "overview/current")
    move_clock(-1h)
    wait(310s)
    expect alerts(tab) == [alert]
  })
}

test "a form that has lost its signal alerts once, and still knows the time" {
  set_time_limit(120s)
  play(() => {
    tab = open_form(["Kalskag"])
    tab.set_network(:offline)
    wait(7m)
    expect alerts(tab) == [alert]
    tab.click("I saw it earlier")
    expect tab.value("Day seen") == "2027-03-01" and tab.value("Alaska time") == "00:07"
  })
}

test "the five minutes count from when the page heard the minute, even if it knows the second" {
  set_time_limit(120s)
  play(() => {
    (ann, _) = TestRiver().observer("ann", ["Kalskag"])
    wait(45s)
    tab = ann.open_tab("/report")
    tab.set_network(:offline)
    wait(290s)
    expect alerts(tab) == []
    wait(20s)
    expect alerts(tab) == [alert]
  })
}
