// When the page says "Sent", that sighting is saved, exactly once.
import test_server
import test_tabs { BrowserTab, css, open_tab }
import server/scenarios { move_clock, wait }
import ../helpers { TestRiver }
import ../main { play }

with scenarios, test_tabs

fn try_for_three_minutes(tab: BrowserTab, network: test_server.NetworkMode) {
  tab.click("Moving")
  tab.click("Rising")
  tab.set_network(network)
  tab.click("Send report")
  wait(3m)
  tab.set_network(:ok)
}

test "a sighting that's made just now is saved, though it's like one whose replies were lost" {
  set_time_limit(120s)
  is_new = each(true, false)
  play(() => {
    river = TestRiver()
    (bo, _) = river.observer("bo", ["Tuluksak", "Bethel"])
    tab = river.observer("ann", ["Kalskag"]).0.open_tab("/report")
    try_for_three_minutes(tab, :lost_reply(test_server.every_time))
    move_clock(13h)
    wait(1m)
    _ = bo.send(river.report("Tuluksak", :solid, :falling))
    _ = bo.send(river.report("Bethel", :solid, :steady))
    if is_new { tab.click("I saw it just now") }
    tab.click("Send report")

    visitor = open_tab("/at/{river.id("Kalskag")}")
    times: List<Text> = ["Mar 1, 2027, 1:04 PM", "Mar 1, 2027, 12:00 AM"]
    expect visitor.texts(css(".seen")) == if is_new { times } else { times[1..] }
    visitor.click("River")
    expect visitor.texts(css(".jam-card :is(.kind, h2)"))
      == if is_new { ["Possible jam", "Between Kalskag and Tuluksak"] } else { [] }
  })
}
