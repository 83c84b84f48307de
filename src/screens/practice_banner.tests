// The banner is on a screen just when its points, reports and marks are a practice's.
import calls { Seen }
import test_tabs { BrowserTab, css, open_tab, role }
import server/scenarios { TestClient, anonymous, becomes_true, wait }
import ../../share/places { Mile, Point }
import ../../share/sightings { Water }
import ../account { joined, signed_in }
import ../assignments
import ../follows
import ../helpers { TestRiver, lose_only }
import ../main { play }
import ../overview
import ../people { id_of }
import ../points
import ../practice
import ../reports { NewReport }

with scenarios, test_tabs

fn has_banner(tab: BrowserTab) -> Bool { tab.count(css(".practice")) > 0 }

// The five real points aren't near Akiak.
fn shows_practice(tab: BrowserTab) -> Bool { tab.has_text(css("main"), "Akiak") }

fn id_of_point(name: Str) -> Text {
  found =
    anonymous().send(Server.overview.current()).points.first_where(it => it.point.name == name)
  found?.id else never
}

test "Back to a practice that has ended shows it with its banner, or not at all" {
  set_time_limit(120s)
  (address, is_slow) = (each("/", "/at/Akiak", "/log"), each(false, true))
  play(() => {
    admin = signed_in("admin")
    admin.send(Server.practice.start())
    tab = open_tab(address.replace("Akiak", id_of_point("Akiak")))
    expect shows_practice(tab) and has_banner(tab)
    tab.click(role(:link, if address == "/log" { "River" } else { "Log" }))
    admin.send(Server.practice.end())
    wait(10s)
    if is_slow {
      tab.set_network(:late_reply(8s), only: "/_calls/")
    } else {
      tab.set_network(:offline)
    }

    tab.back()
    for gap in [0s, 5s, 6m] {
      wait(gap)
      expect has_banner(tab) == shows_practice(tab)
    }
  })
}

test "a real jam has no banner, though the page can't ask whether it's a practice" {
  set_time_limit(120s)
  play(() => {
    admin = signed_in("admin")
    admin.send(Server.practice.start())
    tab = open_tab("/")
    lose_only(tab, "practice/is_on", optional: true)
    admin.send(Server.practice.end())
    river = TestRiver()
    (ann, _) = river.observer("ann", ["Kalskag", "Tuluksak"])
    _ = ann.send(river.report("Kalskag", :moving, :rising))
    _ = ann.send(river.report("Tuluksak", :solid, :falling))
    wait(10s)
    expect tab.is_visible("Between Kalskag and Tuluksak")
    expect not has_banner(tab) and not shows_practice(tab)
  })
}

test "a practice has its banner, though the page can't ask whether it's one" {
  set_time_limit(120s)
  address = each("/", "/log")
  play(() => {
    tab = open_tab(address)
    lose_only(tab, "practice/is_on", optional: true)
    signed_in("admin").send(Server.practice.start())
    wait(10s)
    expect shows_practice(tab) and has_banner(tab)
  })
}

// Each screen, with each of its queries that has points, reports or marks. Add any new one here.
const screens: List<(Text, List<Text>)> = [
  ("/", ["overview/current", "timeline/ending"]),
  ("/at/Village", ["overview/current", "reports/log", "follows/mine"]),
  ("/log", ["reports/log"]),
  ("/report", ["reports/my_points"]),
  ("/points", ["assignments/list"]),
  ("/people", ["overview/current", "assignments/list", "whom_to_phone/list"]),
  ("/account", ["follows/mine"]),
]

// The admin reports for this river and follows part of it, so that every screen names Galena.
fn list_the_yukon(admin: TestClient, has_jam: Bool) {
  for (name, mile, water) in [("Galena", 530, Water.rising), ("Nulato", 580, Water.falling)] {
    point_id = admin.send(Server.points.add(Point { name, mile: Mile.units(mile * 10) }))
    admin.send(Server.assignments.add(point_id, id_of(admin, "admin")))
    admin.send(Server.follows.start(point_id))
    if has_jam {
      _ = admin.send(Server.reports.send(NewReport { point_id, ice: :solid, water }))
    }
  }
}

fn start_practice(admin: TestClient) {
  for listed in admin.send(Server.reports.my_points()).points {
    admin.send(Server.points.remove(Seen.of(listed)))
  }

  admin.send(Server.practice.start())
  admin.send(Server.follows.start(id_of_point("Akiak")))
}

// Opens a screen of the practice, or else of a real river that has no reports yet.
fn open_screen(admin: TestClient, address: Str, is_practice: Bool) -> BrowserTab {
  if is_practice { start_practice(admin) } else { list_the_yukon(admin, has_jam: false) }
  village = id_of_point(if is_practice { "Akiak" } else { "Galena" })
  admin.open_tab(address.replace("Village", village))
}

fn change_rivers(admin: TestClient, is_ending: Bool) {
  if not is_ending { return start_practice(admin) }
  admin.send(Server.practice.end())
  list_the_yukon(admin, has_jam: true)
}

fn expect_true_banner(tab: BrowserTab) {
  shows_real = tab.has_text(css("main"), "Galena")
  if shows_practice(tab) { expect has_banner(tab) and not shows_real }
  if shows_real { expect not has_banner(tab) }
}

const left_out = "This part couldn't be brought up to date, so it isn't shown."

test "whichever query fails as a practice starts or ends, no screen mixes or mislabels the rivers" {
  set_time_limit(120s)
  ((address, queries), is_ending) = (each(screens), each(true, false))
  lost = each(queries + ["practice/is_on"])
  play(() => {
    admin = signed_in("admin")
    tab = open_screen(admin, address, is_practice: is_ending)
    lose_only(tab, lost, optional: lost == "practice/is_on")
    change_rivers(admin, is_ending)
    for gap in [0s, 1s, 2s, 5s] {
      wait(gap)
      expect_true_banner(tab)
    }

    // A real jam isn't hidden for the sake of a made-up one.
    if is_ending and address == "/" {
      expect tab.is_visible("Between Galena and Nulato") == (lost != "overview/current")
      expect (tab.count(css(".episode[data-tip*=Galena]")) == 1) == (lost != "timeline/ending")
      expect tab.is_visible(left_out) == (lost != "practice/is_on")
    }

    if is_ending and address == "/people" {
      expect (tab.count(css(".followers"), showing: "Galena") == 1)
        == (lost != "whom_to_phone/list")
    }

    tab.set_network(:ok)
    wait(15s)
    expect has_banner(tab) == not is_ending
    if address != "/at/Village" {
      expect tab.has_text(css("main"), if is_ending { "Galena" } else { "Akiak" })
    }
  })
}

test "People leaves out just what needs the assignments, while those are still a practice's" {
  set_time_limit(120s)
  play(() => {
    admin = signed_in("admin")
    admin.send(Server.practice.start())
    tab = admin.open_tab("/people")
    lose_only(tab, "assignments/list")
    admin.send(Server.practice.end())
    river = TestRiver()
    (ann, _) = river.observer("ann", ["Kalskag", "Tuluksak"])
    _ = ann.send(river.report("Kalskag", :solid, :rising))
    _ = ann.send(river.report("Tuluksak", :solid, :falling))
    wait(10s)
    expect not has_banner(tab)
    expect tab.texts(css(".followers li"))
      == ["Kalskag Nobody follows it", "Tuluksak Nobody follows it"]
    expect tab.texts(css("main > section"))[1] == "Silent points, and who to call {left_out}"
    expect tab.texts(css("tbody tr")) == [
      "Admin admin@example.com admin",
      "ann ann@example.com observer",
      "cora cora@example.com coordinator",
    ]

    tab.set_network(:ok)
    wait(15s)
    expect tab.texts(css(".calls .row")) == ["Bluff In a bracket", "Aniak", "Bethel"]
    expect tab.texts(css("tbody tr"))[1] == "ann ann@example.com observer Kalskag, Tuluksak"
  })
}

test "an old list with no points in it doesn't make a practice's screen a real one" {
  set_time_limit(120s)
  (address, lost, is_shown) = each<(Str, Str, Bool)>(
    ("/people", "assignments/list", true),
    ("/report", "reports/my_points", false),
    ("/account", "follows/mine", false),
  )
  play(() => {
    admin = signed_in("admin")
    tab = admin.open_tab(address)
    lose_only(tab, lost)
    start_practice(admin)
    wait(10s)
    expect has_banner(tab) and shows_practice(tab) == is_shown and not tab.is_visible(left_out)
  })
}

test "Back to any screen, after a practice has started or ended, has the banner that it had" {
  set_time_limit(120s)
  ((address, _), is_ending) = (each(screens), each(true, false))
  play(() => {
    admin = signed_in("admin")
    tab = open_screen(admin, address, is_practice: is_ending)
    tab.click(role(:link, if address == "/log" { "River" } else { "Log" }))
    change_rivers(admin, is_ending)
    wait(10s)
    tab.set_network(:offline)
    tab.back()
    expect_true_banner(tab)
    expect has_banner(tab) == is_ending
  })
}

test "a screen that shows nothing of the river has the banner while a practice is on" {
  set_time_limit(120s)
  (address, is_signed_in) = each<(Str, Bool)>(
    ("/report", true),
    ("/account", true),
    ("/report", false),
    ("/nowhere", false),
  )
  play(() => {
    admin = signed_in("admin")
    tab = if is_signed_in { joined("ann").open_tab(address) } else { open_tab(address) }
    expect not has_banner(tab)
    admin.send(Server.practice.start())
    expect becomes_true(3s, () => has_banner(tab))
  })
}

test "a question about a made-up point or report goes when the practice does" {
  set_time_limit(120s)
  (address, button) = each<(Str, Str)>(
    ("/log", css("tbody tr:first-child button")),
    ("/at/Village", css("tbody tr:first-child button")),
    ("/points", "Remove Akiak"),
    ("/points", "Edit Akiak"),
  )
  play(() => {
    admin = signed_in("admin")
    tab = open_screen(admin, address, is_practice: true)
    tab.click(button)
    expect tab.count(css("dialog[open]")) == 1
    change_rivers(admin, is_ending: true)
    wait(5s)
    expect not has_banner(tab) and tab.count(css("dialog[open]")) == 0
  })
}
