import test_tabs { css, open_tab }
import server/scenarios
import ../helpers { TestRiver }
import ../main { play }

with scenarios, test_tabs

test "a point's page has its own reports, and says how near a possible jam is" {
  set_time_limit(120s)
  play(() => {
    river = TestRiver()
    (ann, _) = river.observer("ann", ["Kalskag", "Tuluksak"])
    _ = ann.send(river.report("Kalskag", :moving, :rising, ago: 2h))
    _ = ann.send(river.report("Tuluksak", :solid, :falling, ago: 1h))
    tab = open_tab("/")
    tab.click(css(".axis a", text: "Kalskag"))
    expect tab.texts(css(".summary dd")) == ["Moving Rising", "Seen 2 hours ago", "Just downstream"]
    expect tab.texts(css(".seen")) == ["Feb 28, 2027, 10:00 PM"]

    for (name, distance) in [
      ("Aniak", "From 30 mi downstream"),
      ("Bluff", "On either side"),
      ("Tuluksak", "Just upstream"),
      ("Bethel", "From 50 mi upstream"),
    ] {
      tab.visit("/at/{river.id(name)}")
      expect tab.texts(css(".summary dd"))[2] == distance
    }

    tab.visit("/at/nowhere")
    expect tab.is_visible("That point isn't on the river's list.")
  })
}
