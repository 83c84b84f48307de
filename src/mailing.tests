// When mail goes, with a relay that works.
import calls
import server/scenarios { anonymous, checkpoint, kill, move_clock, start, wait }
import ../share/places { Point }
import ./follows
import ./mail_helpers { followed_river, news_in }
import ./main { play }
import ./people { invited }
import ./reports { NewReport }
import ./timeline

with scenarios

const jam = "Possible jam near Tuluksak"
const keep_watching = "Keep watching the river at Tuluksak"

test "a possible jam is mailed once, to the settlements that it names" {
  set_time_limit(120s)
  play(() => {
    (watched, followers) = followed_river()
    (point_id, note) = (watched.river.id("Kalskag"), "Over the boardwalk")
    _ = watched.ann.send(Server.reports.send(NewReport {
      point_id,
      ice: :solid,
      water: :rising,
      note,
    }))

    watched.report("Tuluksak", :falling)
    watched.wait_until(2m)
    expect followers.counts() == [0, 1, 1, 0] and followers.subjects("tuluksak") == [jam]
    (above, below) = (followers.mail_to("kalskag")[0], followers.mail_to("tuluksak")[0])
    expect news_in(above)
      == ["Possible jam between Kalskag and Tuluksak. Kalskag is just above. Water may back up."]
    expect news_in(below) == [
      "Possible jam between Kalskag and Tuluksak. Tuluksak is just below. A surge may come if it lets go.",
    ]
    expect above.body.contains("as of Mar 1, 12:01 AM")
      and above.body.contains("https://app.example/at/{point_id}")
    expect not above.contains(note) and not below.contains(note)

    watched.wait_until(6h)
    watched.report_jam()
    kill()
    start([])
    watched.wait_until(17h)
    expect followers.counts() == [0, 1, 1, 0]
  })
}

test "a mark is mailed as it widens at hour 12, and as it goes at hour 348" {
  set_time_limit(120s)
  play(() => {
    (watched, followers) = followed_river()
    watched.report("Tuluksak", :falling)
    for hour in 0..=354 by 6 {
      if hour > 0 {
        watched.skip_to(1h * hour - 1m)
        expect followers.counts()
          == if hour <= 12 {
            [0, 1, 1, 0]
          } else if hour <= 348 {
            [0, 2, 2, 1]
          } else {
            [0, 3, 3, 2]
          }

        watched.wait_until(1h * hour)
      }

      watched.report("Kalskag", :rising)
      watched.report("Bethel", :steady)
      wait(2m)
      expect followers.counts().sum() == if hour < 12 { 2 } else if hour < 348 { 5 } else { 8 }
    }

    expect followers.subjects("tuluksak") == [jam, "Jam not ruled out near Tuluksak", keep_watching]
    expect news_in(followers.mail_to("tuluksak")[1]) == [
      "Jam not ruled out between Kalskag and Bethel. Tuluksak is inside. The jam may be on either side.",
    ]
    expect followers.subjects("kalskag")[2] == "Keep watching the river at Kalskag"
    expect followers.subjects("bethel")[1] == "Keep watching the river at Bethel"
  })
}

test "silence alone is mailed, with no call to the server" {
  set_time_limit(120s)
  play(() => {
    (watched, followers) = followed_river()
    watched.report_jam()
    watched.report("Bethel", :steady)
    watched.wait_until(12h - 1m)
    expect followers.counts() == [0, 1, 1, 0]
    wait(2m)
    expect followers.counts() == [1, 2, 2, 1]
    for name in ["aniak", "kalskag", "tuluksak", "bethel"] {
      last = followers.mail_to(name).last() else never
      expect news_in(last)[0].starts_with("Jam not ruled out between Aniak and Bethel.")
    }
  })
}

test "a change that's undone within the ten minutes sends nothing" {
  set_time_limit(120s)
  play(() => {
    (watched, followers) = followed_river()
    watched.report_jam()
    watched.wait_until(3m)
    watched.report("Tuluksak", :steady)
    watched.wait_until(6m)
    watched.report("Tuluksak", :falling)
    watched.wait_until(1h)
    expect followers.counts() == [0, 1, 1, 0]
  })
}

test "a mark that goes is mailed ten minutes after the last mail, even across a restart" {
  set_time_limit(120s)
  is_withdrawn = each(false, true)
  play(() => {
    (watched, followers) = followed_river()
    report_id = watched.report_jam()
    watched.wait_until(3m)
    if is_withdrawn {
      watched.ann.send(Server.reports.withdraw(report_id))
    } else {
      watched.report("Tuluksak", :steady)
    }

    start([])
    watched.wait_until(10m)
    expect followers.subjects("tuluksak") == [jam]
    watched.wait_until(14m)
    expect followers.subjects("tuluksak") == [jam, keep_watching]
    [first, second] = followers.mail_to("tuluksak") else never
    expect 10m <= Duration.from_ms(second.at - first.at) <= 12m
  })
}

test "a new follower gets one mail with both marks, and a renaming sends nothing" {
  set_time_limit(120s)
  play(() => {
    (watched, followers) = followed_river()
    (bo, _) = invited("bo")
    watched.report("Aniak", :rising)
    watched.report("Kalskag", :falling)
    watched.report("Bluff", :rising)
    watched.report("Tuluksak", :falling)
    watched.skip_to(1h)
    bo.send(Server.follows.start(watched.river.id("Kalskag")))
    wait(2m)
    expect followers.mail_to("bo").map(news_in) == [
      [
        "Possible jam between Aniak and Kalskag. Kalskag is just below. A surge may come if it lets go.",
        "Possible jam between Bluff and Tuluksak. Kalskag is just above. Water may back up.",
      ],
    ]

    watched.river.change("Bluff", Point { name: "Cliff", mile: 55, kind: :lookout })
    bo.send(Server.follows.start(watched.river.id("Kalskag")))
    wait(15m)
    expect followers.counts() == [1, 1, 1, 0] and followers.mail_to("bo").size == 1
  })
}

test "a jam that's only in the past sends nothing, and nor does a notice" {
  set_time_limit(120s)
  play(() => {
    (watched, followers) = followed_river()
    watched.report("Kalskag", :steady)
    watched.report("Tuluksak", :steady)
    watched.report("Kalskag", :rising, ago: 5h)
    watched.report("Tuluksak", :falling, ago: 5h)
    wait(3m)
    expect anonymous().send(Server.timeline.ending(none, 1)).episodes.size == 1
    watched.report("Kalskag", :rising)
    wait(3m)
    expect anonymous().send(Server.overview.current()).notices.size == 1
    expect followers.counts() == [0, 0, 0, 0]
  })
}

test "following again starts afresh, apart from the ten minutes" {
  set_time_limit(120s)
  play(() => {
    (watched, followers) = followed_river()
    ((follower, _), id) = (followers.of("Tuluksak"), watched.river.id("Tuluksak"))
    watched.report_jam()
    watched.wait_until(3m)
    follower.send(Server.follows.stop(id))
    watched.wait_until(5m)
    follower.send(Server.follows.start(id))
    watched.wait_until(11m - 5s)
    expect followers.subjects("tuluksak") == [jam]
    watched.wait_until(13m)
    expect followers.subjects("tuluksak") == [jam, jam]
  })
}

test "a change to the points counts, but a settlement that becomes a lookout hears no more" {
  set_time_limit(120s)
  play(() => {
    (watched, followers) = followed_river()
    watched.report_jam()
    watched.wait_until(2m)
    watched.river.change("Kalskag", Point { name: "Kalskag", mile: 30, kind: :lookout })
    watched.wait_until(15m)
    expect followers.counts() == [1, 1, 1, 0]
    expect news_in(followers.mail_to("aniak")[0])
      == ["Possible jam between Kalskag and Tuluksak. Aniak is just above. Water may back up."]
  })
}

test "someone who is enabled again is told what they missed" {
  set_time_limit(120s)
  play(() => {
    (watched, followers) = followed_river()
    (_, id) = followers.of("Tuluksak")
    watched.river.cora.send(Server.people.set_disabled(id, true))
    watched.report_jam()
    wait(3m)
    expect followers.counts() == [0, 1, 0, 0]
    watched.river.cora.send(Server.people.set_disabled(id, false))
    wait(2m)
    expect followers.subjects("tuluksak") == [jam]
  })
}

test "setting the server's clock back holds up no mail" {
  set_time_limit(120s)
  play(() => {
    (watched, followers) = followed_river()
    watched.report("Kalskag", :rising, ago: 8h)
    watched.report("Tuluksak", :falling, ago: 8h)
    wait(2m)
    move_clock(-5h)
    watched.report("Tuluksak", :steady)
    wait(12m)
    expect followers.subjects("tuluksak") == [jam, keep_watching]
  })
}
