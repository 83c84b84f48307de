// The banner is on a screen just when its points, reports and marks are a practice's.
import test_tabs { BrowserTab, css, open_tab, role }
import server/scenarios { TestClient, anonymous, wait }
import ../account { signed_in }
import ../helpers { TestRiver, lose_only }
import ../main { play }
import ../overview
import ../practice

with scenarios, test_tabs

fn has_banner(tab: BrowserTab) -> Bool { tab.count(css(".practice")) > 0 }

// The five real points aren't near Akiak.
fn shows_practice(tab: BrowserTab) -> Bool { tab.has_text(css("main"), "Akiak") }

fn id_of_point(name: Str) -> Text {
  found =
    anonymous().send(Server.overview.current()).points.first_where(it => it.point.name == name)
  found?.id else never
}

test "Back to a practice that has ended shows it with its banner, or not at all" {
  set_time_limit(120s)
  (address, is_slow) = (each("/", "/at/Akiak", "/log"), each(false, true))
  play(() => {
    admin = signed_in("admin")
    admin.send(Server.practice.start())
    tab = open_tab(address.replace("Akiak", id_of_point("Akiak")))
    expect shows_practice(tab) and has_banner(tab)
    tab.click(role(:link, if address == "/log" { "River" } else { "Log" }))
    admin.send(Server.practice.end())
    wait(10s)
    if is_slow {
      tab.set_network(:late_reply(8s), only: "/_calls/")
    } else {
      tab.set_network(:offline)
    }

    tab.back()
    for gap in [0s, 5s, 6m] {
      wait(gap)
      expect has_banner(tab) == shows_practice(tab)
    }
  })
}

test "a real jam has no banner, though the page can't ask whether it's a practice" {
  set_time_limit(120s)
  play(() => {
    admin = signed_in("admin")
    admin.send(Server.practice.start())
    tab = open_tab("/")
    lose_only(tab, "practice/is_on", optional: true)
    admin.send(Server.practice.end())
    river = TestRiver()
    (ann, _) = river.observer("ann", ["Kalskag", "Tuluksak"])
    _ = ann.send(river.report("Kalskag", :moving, :rising))
    _ = ann.send(river.report("Tuluksak", :solid, :falling))
    wait(10s)
    expect tab.is_visible("Between Kalskag and Tuluksak")
    expect not has_banner(tab) and not shows_practice(tab)
  })
}

test "a practice has its banner, though the page can't ask whether it's one" {
  set_time_limit(120s)
  address = each("/", "/log")
  play(() => {
    tab = open_tab(address)
    lose_only(tab, "practice/is_on", optional: true)
    signed_in("admin").send(Server.practice.start())
    wait(10s)
    expect shows_practice(tab) and has_banner(tab)
  })
}
