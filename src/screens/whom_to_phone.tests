import calls { Edit }
import test_tabs { BrowserTab, css }
import server/scenarios {
  Behavior, anonymous, becomes_true, kill, set_peer, set_peer_behavior, start, wait,
}
import ../follows
import ../mail_helpers { Villages }
import ../main { play }
import ../people
import ../phones
import ../whom_to_phone

with scenarios, test_tabs

fn rows(tab: BrowserTab) -> List<Text> { tab.texts(css(".followers li")) }

fn rows_now(villages: Villages) -> List<Text> {
  tab = villages.river.cora.open_tab("/people")
  shown = rows(tab)
  tab.close()
  shown
}

fn row(name: Str, status: Str) -> Text {
  "{name} {status} {name.lower_ascii()} · {name.lower_ascii()}@example.com"
}

test "followers are waiting through an outage, and mailed after it" {
  set_time_limit(120s)
  play(() => {
    villages = Villages()
    set_peer("smtp", :down)
    villages.report_long_jam_until(1h)
    expect rows_now(villages) == [row("Kalskag", "Waiting"), row("Tuluksak", "Waiting")]
    villages.report_long_jam_until(5h, since: 1h)
    kill()
    start([])
    villages.report_long_jam_until(13h, since: 5h)
    set_peer("smtp", :ok)
    wait(12m)
    expect rows_now(villages) == ["Kalskag", "Tuluksak", "Bethel"].map(name => row(name, "Mailed"))
  })
}

test "an open list keeps up: a refused follower stays waiting, and a change makes others wait" {
  set_time_limit(120s)
  play(() => {
    villages = Villages()
    set_peer_behavior("smtp", Behavior { response: :status(550), path: "kalskag@example.com" })
    _ = villages.ann.send(Server.phones.set_mine(Edit.of("", "907-555-0142")))
    villages.ann.send(Server.follows.start(villages.river.id("Kalskag")))
    tab = villages.river.cora.open_tab("/people")
    villages.report_jam()
    wait(2m)
    expect rows(tab) == [
      "Kalskag Mailed ann · 907-555-0142 Waiting kalskag · kalskag@example.com",
      row("Tuluksak", "Mailed"),
    ]

    villages.report("Bluff", :rising)
    expect becomes_true(5s, () => rows(tab)[1] == row("Tuluksak", "Waiting"))
  })
}

test "those who have stopped or been disabled are left out, and only coordinators may ask" {
  set_time_limit(120s)
  play(() => {
    villages = Villages()
    set_peer("smtp", :down)
    villages.report_long_jam_until(2h)
    villages.followers["Tuluksak"].0.send(Server.follows.stop(villages.river.id("Tuluksak")))
    villages.river.cora.send(Server.people.set_disabled(villages.followers["Kalskag"].1, true))
    expect rows_now(villages) == ["Kalskag Nobody follows it", "Tuluksak Nobody follows it"]
    expect villages.ann.send(Server.whom_to_phone.list()) fails e and e.kind is :forbidden
    expect anonymous().send(Server.whom_to_phone.list()) fails e and e.kind is :signed_out
  })
}
