// A page that has had no news of the river for five minutes says so.
import test_tabs { BrowserTab, css, open_tab }
import server/scenarios { move_clock, wait }
import ../helpers { TestRiver }
import ../main { play }

with scenarios, test_tabs

const alert = "This page has had no news since Mar 1, 12:00 AM. The river may have changed."

test "a phone that wakes with no signal doesn't pass off last night's river as the present" {
  play(() => {
    river = TestRiver()
    _ = river.observer("ann", ["Aniak"]).0.send(river.report("Aniak", :solid, :steady, ago: 1h))
    tab = open_tab("/at/{river.id("Aniak")}")
    tab.set_network(:offline)
    move_clock(13h)  // A sleeping phone's timers stand still, but its clock goes on.
    wait(10s)
    expect tab.is_visible("Seen 1 hour ago") and tab.is_visible(alert)
  })
}
