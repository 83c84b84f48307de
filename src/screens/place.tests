import test_tabs { css, open_tab }
import server/scenarios
import ../helpers { TestRiver, WatchedRiver }
import ../main { play }

with scenarios, test_tabs

test "a point's page has its own reports, and says how near a possible jam is" {
  set_time_limit(120s)
  play(() => {
    river = TestRiver()
    (ann, _) = river.observer("ann", ["Kalskag", "Tuluksak"])
    _ = ann.send(river.report("Kalskag", :moving, :rising, ago: 2h))
    _ = ann.send(river.report("Tuluksak", :solid, :falling, ago: 1h))
    tab = open_tab("/")
    tab.click(css(".axis a", text: "Kalskag"))
    expect tab.texts(css(".summary dd")) == ["Moving Rising", "Seen 2 hours ago", "Just downstream"]
    expect tab.texts(css(".seen")) == ["Feb 28, 2027, 10:00 PM"]

    for (name, distance) in [
      ("Aniak", "From 30 mi downstream"),
      ("Bluff", "On either side"),
      ("Tuluksak", "Just upstream"),
      ("Bethel", "From 50 mi upstream"),
    ] {
      tab.visit("/at/{river.id(name)}")
      expect tab.texts(css(".summary dd"))[2] == distance
    }

    tab.visit("/at/nowhere")
    expect tab.is_visible("That point isn't on the river's list.")
  })
}

test "a point's page sums up each mark, starting with the possible jam" {
  play(() => {
    watched = WatchedRiver()
    watched.report("Aniak", :rising, ago: 13h)
    watched.report("Kalskag", :falling, ago: 13h)
    watched.report("Bluff", :steady)
    watched.report("Tuluksak", :rising)
    watched.report("Bethel", :falling)
    tab = open_tab("/at/{watched.river.id("Kalskag")}")
    expect tab.texts(css(".summary > div"))[1..]
      == ["Possible jam From 60 mi downstream", "Jam not ruled out On either side"]
    expect tab.texts(css(".jam-card h2"))
      == ["Between Tuluksak and Bethel", "Between Aniak and Bluff"]
  })
}
