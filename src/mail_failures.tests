// When mail goes, with a relay or a server that fails.
import server/scenarios {
  Behavior, PeerResponse, checkpoint, kill, listen_at, mail_relay_address, set_peer,
  set_peer_behavior, start, wait, write,
}
import ./follows
import ./mail_helpers { Villages }
import ./main { play }
import ./people

with scenarios

const jam = "Possible jam near Tuluksak"
const keep_watching = "Keep watching the river at Tuluksak"

test "after an outage and a restart, each follower gets one mail, with the marks as they are then" {
  set_time_limit(120s)
  play(() => {
    villages = Villages()
    set_peer("smtp", :down)
    villages.report_long_jam_until(5h)
    kill()
    start([])
    villages.report_long_jam_until(13h, since: 5h)
    set_peer("smtp", :ok)
    wait(12m)
    expect villages.counts() == [0, 1, 1, 1]
    for name in ["Kalskag", "Tuluksak", "Bethel"] {
      expect villages.subjects(name.lower_ascii()) == ["Jam not ruled out near {name}"]
    }
  })
}

test "mail that waited doesn't go to someone who has stopped following, or been disabled" {
  set_time_limit(120s)
  play(() => {
    villages = Villages()
    set_peer("smtp", :down)
    villages.report_long_jam_until(2h)
    villages.followers["Tuluksak"].0.send(Server.follows.stop(villages.river.id("Tuluksak")))
    villages.river.cora.send(Server.people.set_disabled(villages.followers["Kalskag"].1, true))
    villages.report_long_jam_until(13h, since: 2h)
    set_peer("smtp", :ok)
    wait(1h)
    expect villages.counts() == [0, 0, 0, 1]
  })
}

test "a jam that comes and goes during an outage sends nothing" {
  set_time_limit(120s)
  failure = each<PeerResponse>(:down, :status(451), :status(550))
  play(() => {
    villages = Villages()
    set_peer("smtp", failure)
    villages.report_jam()
    wait(3m)
    villages.report("Tuluksak", :steady)
    set_peer("smtp", :ok)
    wait(15m)
    expect villages.counts() == [0, 0, 0, 0]
  })
}

test "a refused address is tried every ten minutes, for days, and holds up nobody else" {
  set_time_limit(120s)
  refusal = Behavior { response: :status(each(451, 550)), path: "kalskag@example.com" }
  play(() => {
    villages = Villages()
    set_peer_behavior("smtp", refusal)
    villages.report_jam()
    wait(2m)
    expect villages.counts() == [0, 0, 1, 0]
    for time in [2m, 12m, 22m, 80h] {
      villages.skip_to(time)
      since = checkpoint()
      wait(10m)
      expect 1 <= since.log_lines().count(it => it.contains("will be tried again")) <= 2
    }

    expect villages.counts() == [1, 0, 2, 1]
    set_peer("smtp", :ok)
    wait(10m)
    expect villages.subjects("kalskag") == ["Jam not ruled out near Kalskag"]
  })
}

test "a relay that hangs up on one address goes on taking everyone else's mail on time" {
  set_time_limit(120s)
  play(() => {
    villages = Villages()
    set_peer_behavior("smtp", Behavior { response: :status(421), path: "kalskag@example.com" })
    villages.report_jam()
    for turn in 1..=3 {
      wait(2m)
      expect villages.counts() == [0, 0, turn, 0]
      wait(20m)
      villages.report("Tuluksak", if turn == 1 { :steady } else { :falling })
    }
  })
}

test "a mail that the relay never confirms is sent again within ten minutes, but not in a flood" {
  set_time_limit(120s)
  failure = each<PeerResponse>(:drop, :stall)
  play(() => {
    villages = Villages()
    set_peer("smtp", failure)
    villages.report_jam()
    for _ in 0..3 { wait(10m) }
    times = villages.mail_to("tuluksak").map(it => it.at)
    expect times.size >= 3
    for i in 1..times.size {
      expect 4m <= Duration.from_ms(times[i] - times[i - 1]) <= 10m
    }
  })
}

// The last mail that's known to have gone has the present marks, but it isn't the last one read.
test "nobody is left with a mail that may have gone, once the marks are back as they were" {
  set_time_limit(120s)
  is_killed = each(false, true)
  play(() => {
    villages = Villages()
    villages.report_jam()
    villages.wait_until(3m)
    villages.report("Tuluksak", :steady)
    set_peer("smtp", if is_killed { :stall } else { :drop })
    villages.wait_until(13m)
    expect villages.subjects("tuluksak") == [jam, keep_watching]

    villages.report("Tuluksak", :falling)
    set_peer("smtp", :ok)
    if is_killed {
      kill()
      start([])
    }

    wait(10m)
    wait(10m)
    expect villages.subjects("tuluksak") == [jam, keep_watching, jam]
  })
}

test "a slow relay gets one copy, and following again meanwhile still starts afresh" {
  set_time_limit(120s)
  play(() => {
    villages = Villages()
    ((follower, _), id) = (villages.followers["Tuluksak"], villages.river.id("Tuluksak"))
    set_peer("smtp", :slow(150s))
    villages.report_jam()
    villages.wait_until(2m)
    follower.send(Server.follows.stop(id))
    follower.send(Server.follows.start(id))
    villages.wait_until(13m)
    expect villages.counts() == [0, 1, 1, 0]
    villages.wait_until(20m)
    expect villages.counts() == [0, 1, 2, 0]
  })
}

// Plays the relay by hand, so as to act in the middle of a mail. Only Tuluksak has a follower,
// whose mail has got as far as asking to send its text.
fn begin_mail_by_hand() -> Villages {
  villages = Villages()
  villages.followers["Kalskag"].0.send(Server.follows.stop(villages.river.id("Kalskag")))
  start(["SMTP=127.0.0.1:2525"])
  listen_at("relay", 2525)
  villages.report_jam()
  expect relay_says("220 relay", 2m).starts_with("EHLO")
  expect ["MAIL", "RCPT", "DATA"].all(command => relay_says("250 ok").starts_with(command))
  villages
}

fn relay_says(line: Str, patience: Duration = 2s) -> Text {
  write("relay", "{line}\r\n", patience).map(it => it.body).join("")
}

test "a mail that has begun isn't finished for someone who stops following, or is disabled" {
  set_time_limit(120s)
  meanwhile = each("nothing", "stops", "is disabled")
  play(() => {
    villages = begin_mail_by_hand()
    (follower, id) = villages.followers["Tuluksak"]
    if meanwhile == "stops" {
      follower.send(Server.follows.stop(villages.river.id("Tuluksak")))
    }

    if meanwhile == "is disabled" {
      villages.river.cora.send(Server.people.set_disabled(id, true))
    }

    expect relay_says("354 go on").ends_with("\r\n.\r\n") == (meanwhile == "nothing")
  })
}

test "a mail that's refused at its last line counts as never sent" {
  set_time_limit(120s)
  (refusal, is_undone) = (each("451 later", "554 refused"), each(false, true))
  play(() => {
    villages = begin_mail_by_hand()
    expect relay_says("354 go on").ends_with("\r\n.\r\n")
    _ = relay_says(refusal)
    _ = relay_says("221 bye")
    if is_undone { villages.report("Tuluksak", :steady) }
    start(["SMTP={mail_relay_address("smtp")}"])
    wait(9m)
    expect villages.subjects("tuluksak") == if is_undone { [] } else { [jam] }
  })
}

test "whatever fails while mail goes, each follower's last mail has the present marks" {
  set_time_limit(5m)
  is_undone = each(false, true)
  play(() => {
    villages = Villages()
    villages.report_jam()
    villages.wait_until(50s)
    simulate(() => wait(15s))
    if is_undone { villages.report("Tuluksak", :steady) }
    wait(12m, jumps: 12)
    subjects = villages.subjects("tuluksak")
    if is_undone {
      expect subjects.is_empty() or subjects.last() == keep_watching
    } else {
      expect subjects.last() == jam
    }

    expect villages.mail_to("aniak") == [] and villages.mail_to("bethel") == []
  })
}
