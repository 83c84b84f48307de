import test_tabs { css, open_tab }
import server/scenarios { becomes_true, kill, start, wait }
import ../account { signed_in }
import ../helpers { TestRiver }
import ../main { play }
import ../overview
import ../practice
import ../reports

with scenarios, test_tabs

test "a visitor to a new server is told that there are no points" {
  play(() => {
    expect open_tab("/").is_visible("A coordinator hasn't listed this river's points yet.")
  })
}

test "each point shows its latest sighting, or is unknown after twelve hours" {
  play(() => {
    river = TestRiver()
    (ann, _) = river.observer("ann", ["Aniak", "Kalskag", "Bluff", "Tuluksak"])
    _ = ann.send(river.report("Aniak", :gone, :falling, ago: 2h))
    _ = ann.send(river.report("Aniak", :solid, :rising, ago: 3h))
    _ = ann.send(river.report("Kalskag", :gone, :rising, ago: 719m))
    _ = ann.send(river.report("Kalskag", :moving, :steady, ago: 719m))
    _ = ann.send(river.report("Bluff", :solid, :steady, ago: 12h))
    _ = ann.send(river.report("Tuluksak", :solid, :rising, ago: 5h))
    ann.send(Server.reports.withdraw(ann.send(river.report("Tuluksak", :gone, :steady))))
    kill()
    start([])

    tab = open_tab("/")
    expect tab.is_visible("As of Mar 1, 12:00 AM Alaska time · 3 of 5 points reporting")
    expect tab.texts(css("tr:has(.place)")) == [
      "Aniak Mile 0 Gone Falling Seen 2 hours ago",
      "Kalskag Mile 30 Moving Steady Seen 11 hours ago",
      "Bluff Mile 50 · lookout Unknown Silent since Feb 28, 2027, 12:00 PM",
      "Tuluksak Mile 90 Solid Rising Seen 5 hours ago",
      "Bethel Mile 140 Unknown No reports yet",
    ]

    wait(65s)
    expect tab.is_visible("As of Mar 1, 12:01 AM Alaska time · 2 of 5 points reporting")
  })
}

test "every screen fits a phone" {
  set_time_limit(120s)
  play(() => {
    admin = signed_in("admin")
    admin.send(Server.practice.start())
    place: Text = "/at/{admin.send(Server.overview.current()).points[5].id}"
    tab = admin.open_tab("/")
    tab.resize(360, 740)
    for address in ["/", "/?days=14", "/report", "/log", "/points", "/people", "/account", place] {
      tab.visit(address)
      expect not tab.overflows_horizontally(css("html, .summary dd, .choice"))
    }
  })
}
