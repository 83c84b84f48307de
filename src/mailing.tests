// When mail goes, with a relay that works.
import calls
import server/scenarios { anonymous, checkpoint, kill, move_clock, start, wait }
import ../share/places { Point }
import ./follows
import ./mail_helpers { Villages, news_in }
import ./main { play }
import ./people { invited }
import ./reports { NewReport }
import ./timeline

with scenarios

const jam = "Possible jam near Tuluksak"
const keep_watching = "Keep watching the river at Tuluksak"

test "a possible jam is mailed once, to the settlements that it names" {
  set_time_limit(120s)
  play(() => {
    villages = Villages()
    (point_id, note) = (villages.river.id("Kalskag"), "Over the boardwalk")
    _ = villages.ann.send(Server.reports.send(NewReport {
      point_id,
      ice: :solid,
      water: :rising,
      note,
    }))

    villages.report("Tuluksak", :falling)
    villages.wait_until(2m)
    expect villages.counts() == [0, 1, 1, 0] and villages.subjects("tuluksak") == [jam]
    (above, below) = (villages.mail_to("kalskag")[0], villages.mail_to("tuluksak")[0])
    expect news_in(above)
      == ["Possible jam between Kalskag and Tuluksak. Kalskag is just above. Water may back up."]
    expect news_in(below) == [
      "Possible jam between Kalskag and Tuluksak. Tuluksak is just below. A surge may come if it lets go.",
    ]
    expect above.body.contains("as of Mar 1, 12:01 AM")
      and above.body.contains("https://app.example/at/{point_id}")
    expect not above.contains(note) and not below.contains(note)

    villages.wait_until(6h)
    villages.report_jam()
    kill()
    start([])
    villages.wait_until(17h)
    expect villages.counts() == [0, 1, 1, 0]
  })
}

test "a mark is mailed as it widens at hour 12, and as it goes at hour 348" {
  set_time_limit(120s)
  play(() => {
    villages = Villages()
    villages.report("Tuluksak", :falling)
    for hour in 0..=354 by 6 {
      if hour > 0 {
        villages.skip_to(1h * hour - 1m)
        expect villages.counts()
          == if hour <= 12 {
            [0, 1, 1, 0]
          } else if hour <= 348 {
            [0, 2, 2, 1]
          } else {
            [0, 3, 3, 2]
          }

        villages.wait_until(1h * hour)
      }

      villages.report("Kalskag", :rising)
      villages.report("Bethel", :steady)
      wait(2m)
      expect villages.counts().sum() == if hour < 12 { 2 } else if hour < 348 { 5 } else { 8 }
    }

    expect villages.subjects("tuluksak") == [jam, "Jam not ruled out near Tuluksak", keep_watching]
    expect news_in(villages.mail_to("tuluksak")[1]) == [
      "Jam not ruled out between Kalskag and Bethel. Tuluksak is inside. The jam may be on either side.",
    ]
    expect villages.subjects("kalskag")[2] == "Keep watching the river at Kalskag"
    expect villages.subjects("bethel")[1] == "Keep watching the river at Bethel"
  })
}

test "silence alone is mailed, with no call to the server" {
  set_time_limit(120s)
  play(() => {
    villages = Villages()
    villages.report_jam()
    villages.report("Bethel", :steady)
    villages.wait_until(12h - 1m)
    expect villages.counts() == [0, 1, 1, 0]
    wait(2m)
    expect villages.counts() == [1, 2, 2, 1]
    for name in ["aniak", "kalskag", "tuluksak", "bethel"] {
      last = villages.mail_to(name).last() else never
      expect news_in(last)[0].starts_with("Jam not ruled out between Aniak and Bethel.")
    }
  })
}

test "a change that's undone within the ten minutes sends nothing" {
  set_time_limit(120s)
  play(() => {
    villages = Villages()
    villages.report_jam()
    villages.wait_until(3m)
    villages.report("Tuluksak", :steady)
    villages.wait_until(6m)
    villages.report("Tuluksak", :falling)
    villages.wait_until(1h)
    expect villages.counts() == [0, 1, 1, 0]
  })
}

test "a mark that goes is mailed ten minutes after the last mail, even across a restart" {
  set_time_limit(120s)
  is_withdrawn = each(false, true)
  play(() => {
    villages = Villages()
    report_id = villages.report_jam()
    villages.wait_until(3m)
    if is_withdrawn {
      villages.ann.send(Server.reports.withdraw(report_id))
    } else {
      villages.report("Tuluksak", :steady)
    }

    start([])
    villages.wait_until(10m)
    expect villages.subjects("tuluksak") == [jam]
    villages.wait_until(14m)
    expect villages.subjects("tuluksak") == [jam, keep_watching]
    [first, second] = villages.mail_to("tuluksak") else never
    expect 10m <= Duration.from_ms(second.at - first.at) <= 12m
  })
}

test "a new follower gets one mail with both marks, and a renaming sends nothing" {
  set_time_limit(120s)
  play(() => {
    villages = Villages()
    (bo, _) = invited("bo")
    villages.report("Aniak", :rising)
    villages.report("Kalskag", :falling)
    villages.report("Bluff", :rising)
    villages.report("Tuluksak", :falling)
    villages.skip_to(1h)
    bo.send(Server.follows.start(villages.river.id("Kalskag")))
    wait(2m)
    expect villages.mail_to("bo").map(news_in) == [
      [
        "Possible jam between Aniak and Kalskag. Kalskag is just below. A surge may come if it lets go.",
        "Possible jam between Bluff and Tuluksak. Kalskag is just above. Water may back up.",
      ],
    ]

    villages.river.change("Bluff", Point { name: "Cliff", mile: 55, kind: :lookout })
    bo.send(Server.follows.start(villages.river.id("Kalskag")))
    wait(15m)
    expect villages.counts() == [1, 1, 1, 0] and villages.mail_to("bo").size == 1
  })
}

test "a jam that's only in the past sends nothing, and nor does a notice" {
  set_time_limit(120s)
  play(() => {
    villages = Villages()
    villages.report("Kalskag", :steady)
    villages.report("Tuluksak", :steady)
    villages.report("Kalskag", :rising, ago: 5h)
    villages.report("Tuluksak", :falling, ago: 5h)
    wait(3m)
    expect anonymous().send(Server.timeline.ending(none, 1)).episodes.size == 1
    villages.report("Kalskag", :rising)
    wait(3m)
    expect anonymous().send(Server.overview.current()).notices.size == 1
    expect villages.counts() == [0, 0, 0, 0]
  })
}

test "following again starts afresh, apart from the ten minutes" {
  set_time_limit(120s)
  play(() => {
    villages = Villages()
    ((follower, _), id) = (villages.followers["Tuluksak"], villages.river.id("Tuluksak"))
    villages.report_jam()
    villages.wait_until(3m)
    follower.send(Server.follows.stop(id))
    villages.wait_until(5m)
    follower.send(Server.follows.start(id))
    villages.wait_until(11m - 5s)
    expect villages.subjects("tuluksak") == [jam]
    villages.wait_until(13m)
    expect villages.subjects("tuluksak") == [jam, jam]
  })
}

test "a change to the points counts, but a settlement that becomes a lookout hears no more" {
  set_time_limit(120s)
  play(() => {
    villages = Villages()
    villages.report_jam()
    villages.wait_until(2m)
    villages.river.change("Kalskag", Point { name: "Kalskag", mile: 30, kind: :lookout })
    villages.wait_until(15m)
    expect villages.counts() == [1, 1, 1, 0]
    expect news_in(villages.mail_to("aniak")[0])
      == ["Possible jam between Kalskag and Tuluksak. Aniak is just above. Water may back up."]
  })
}

test "someone who is enabled again is told what they missed" {
  set_time_limit(120s)
  play(() => {
    villages = Villages()
    (_, id) = villages.followers["Tuluksak"]
    villages.river.cora.send(Server.people.set_disabled(id, true))
    villages.report_jam()
    wait(3m)
    expect villages.counts() == [0, 1, 0, 0]
    villages.river.cora.send(Server.people.set_disabled(id, false))
    wait(2m)
    expect villages.subjects("tuluksak") == [jam]
  })
}

test "setting the server's clock back holds up no mail" {
  set_time_limit(120s)
  play(() => {
    villages = Villages()
    villages.report("Kalskag", :rising, ago: 8h)
    villages.report("Tuluksak", :falling, ago: 8h)
    wait(2m)
    move_clock(-5h)
    villages.report("Tuluksak", :steady)
    wait(12m)
    expect villages.subjects("tuluksak") == [jam, keep_watching]
  })
}
