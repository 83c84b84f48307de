import calls { Edit }
import test_tabs { BrowserTab, css }
import server/scenarios {
  Behavior, anonymous, becomes_true, kill, set_peer, set_peer_behavior, start, wait,
}
import ../follows
import ../helpers { WatchedRiver }
import ../mail_helpers { followed_river }
import ../main { play }
import ../people
import ../phones
import ../whom_to_phone

with scenarios, test_tabs

fn rows(tab: BrowserTab) -> List<Text> { tab.texts(css(".followers li")) }

fn rows_now(watched: WatchedRiver) -> List<Text> {
  tab = watched.river.cora.open_tab("/people")
  shown = rows(tab)
  tab.close()
  shown
}

fn row(name: Str, status: Str) -> Text {
  "{name} {status} {name.lower_ascii()} · {name.lower_ascii()}@example.com"
}

test "followers are waiting through an outage, and mailed after it" {
  set_time_limit(120s)
  play(() => {
    (watched, _) = followed_river()
    set_peer("smtp", :down)
    watched.report_long_jam_until(1h)
    expect rows_now(watched) == [row("Kalskag", "Waiting"), row("Tuluksak", "Waiting")]
    watched.report_long_jam_until(5h, since: 1h)
    kill()
    start([])
    watched.report_long_jam_until(13h, since: 5h)
    set_peer("smtp", :ok)
    wait(12m)
    expect rows_now(watched) == ["Kalskag", "Tuluksak", "Bethel"].map(name => row(name, "Mailed"))
  })
}

test "an open list keeps up: a refused follower stays waiting, and a change makes others wait" {
  set_time_limit(120s)
  play(() => {
    (watched, _) = followed_river()
    set_peer_behavior("smtp", Behavior { response: :status(550), path: "kalskag@example.com" })
    _ = watched.ann.send(Server.phones.set_mine(Edit.of("", "907-555-0142")))
    watched.ann.send(Server.follows.start(watched.river.id("Kalskag")))
    tab = watched.river.cora.open_tab("/people")
    watched.report_jam()
    wait(2m)
    expect rows(tab) == [
      "Kalskag Mailed ann · 907-555-0142 Waiting kalskag · kalskag@example.com",
      row("Tuluksak", "Mailed"),
    ]

    watched.report("Bluff", :rising)
    expect becomes_true(5s, () => rows(tab)[1] == row("Tuluksak", "Waiting"))
  })
}

test "those who have stopped or been disabled are left out, and only coordinators may ask" {
  set_time_limit(120s)
  play(() => {
    (watched, followers) = followed_river()
    set_peer("smtp", :down)
    watched.report_long_jam_until(2h)
    followers.of("Tuluksak").0.send(Server.follows.stop(watched.river.id("Tuluksak")))
    watched.river.cora.send(Server.people.set_disabled(followers.of("Kalskag").1, true))
    expect rows_now(watched) == ["Kalskag Nobody follows it", "Tuluksak Nobody follows it"]
    expect watched.ann.send(Server.whom_to_phone.list()) fails e and e.kind is :forbidden
    expect anonymous().send(Server.whom_to_phone.list()) fails e and e.kind is :signed_out
  })
}
