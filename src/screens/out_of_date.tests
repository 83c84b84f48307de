// A page that has had no news of the river for five minutes says so.
import test_tabs { css, open_tab, role }
import server/scenarios { becomes_true, move_clock, wait }
import ../helpers { TestRiver }
import ../main { play }

with scenarios, test_tabs

const alert = "This page has had no news since Mar 1, 12:00 AM. The river may have changed."

test "a phone that wakes with no signal doesn't pass off last night's river as the present" {
  play(() => {
    river = TestRiver()
    _ = river.observer("ann", ["Aniak"]).0.send(river.report("Aniak", :solid, :steady, ago: 1h))
    tab = open_tab("/at/{river.id("Aniak")}")
    tab.set_network(:offline)
    move_clock(13h)  // A sleeping phone's timers stand still, but its clock goes on.
    wait(10s)
    expect tab.is_visible("Seen 1 hour ago") and tab.is_visible(alert)
  })
}

test "setting the device's clock back doesn't put off the alert" {
  set_time_limit(120s)
  play(() => {
    tab = open_tab("/report")
    tab.set_network(:offline)
    move_clock(-1h)
    wait(310s)
    expect tab.is_visible(alert)
  })
}

type Meanwhile = watching | sleeping | going_back

test "every screen says when it has had no news for five minutes, however those pass" {
  set_time_limit(120s)
  (screen, meanwhile) = (each("Log", "People", "Points", "Report", "River"), each(Meanwhile.all))
  play(() => {
    river = TestRiver()
    tab = river.cora.open_tab("/at/{river.id("Aniak")}")
    tab.click(role(:link, screen))
    tab.set_network(:offline)
    let_pass(4m, meanwhile)
    if meanwhile is :going_back { tab.back() }
    wait(10s)
    expect not tab.is_visible(alert)

    let_pass(1m, meanwhile)
    wait(10s)
    expect tab.is_visible(alert)
    tab.set_network(:ok)
    expect becomes_true(1m, () => tab.count(css("main .alert.warning")) == 0)
  })
}

fn let_pass(time: Duration, meanwhile: Meanwhile) {
  if meanwhile is :sleeping { move_clock(time) } else { wait(time) }
}
