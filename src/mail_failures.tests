// When mail goes, with a relay or a server that fails.
import server/scenarios {
  Behavior, PeerResponse, checkpoint, kill, listen_at, mail_relay_address, set_peer,
  set_peer_behavior, start, wait, write,
}
import ./follows
import ./helpers { WatchedRiver }
import ./mail_helpers { Followers, followed_river }
import ./main { play }
import ./people

with scenarios

const jam = "Possible jam near Tuluksak"
const keep_watching = "Keep watching the river at Tuluksak"

test "after an outage and a restart, each follower gets one mail, with the marks as they are then" {
  set_time_limit(120s)
  play(() => {
    (watched, followers) = followed_river()
    set_peer("smtp", :down)
    watched.report_long_jam_until(5h)
    kill()
    start([])
    watched.report_long_jam_until(13h, since: 5h)
    set_peer("smtp", :ok)
    wait(12m)
    expect followers.counts() == [0, 1, 1, 1]
    for name in ["Kalskag", "Tuluksak", "Bethel"] {
      expect followers.subjects(name.lower_ascii()) == ["Jam not ruled out near {name}"]
    }
  })
}

test "mail that waited doesn't go to someone who has stopped following, or been disabled" {
  set_time_limit(120s)
  play(() => {
    (watched, followers) = followed_river()
    set_peer("smtp", :down)
    watched.report_long_jam_until(2h)
    followers.of("Tuluksak").0.send(Server.follows.stop(watched.river.id("Tuluksak")))
    watched.river.cora.send(Server.people.set_disabled(followers.of("Kalskag").1, true))
    watched.report_long_jam_until(13h, since: 2h)
    set_peer("smtp", :ok)
    wait(1h)
    expect followers.counts() == [0, 0, 0, 1]
  })
}

test "a jam that comes and goes during an outage sends nothing" {
  set_time_limit(120s)
  failure = each<PeerResponse>(:down, :status(451), :status(550))
  play(() => {
    (watched, followers) = followed_river()
    set_peer("smtp", failure)
    watched.report_jam()
    wait(3m)
    watched.report("Tuluksak", :steady)
    set_peer("smtp", :ok)
    wait(15m)
    expect followers.counts() == [0, 0, 0, 0]
  })
}

test "a refused address is tried every ten minutes, for days, and holds up nobody else" {
  set_time_limit(120s)
  refusal = Behavior { response: :status(each(451, 550)), path: "kalskag@example.com" }
  play(() => {
    (watched, followers) = followed_river()
    set_peer_behavior("smtp", refusal)
    watched.report_jam()
    wait(2m)
    expect followers.counts() == [0, 0, 1, 0]
    for time in [2m, 12m, 22m, 80h] {
      watched.skip_to(time)
      since = checkpoint()
      wait(10m)
      expect 1 <= since.log_lines().count(it => it.contains("will be tried again")) <= 2
    }

    expect followers.counts() == [1, 0, 2, 1]
    set_peer("smtp", :ok)
    wait(10m)
    expect followers.subjects("kalskag") == ["Jam not ruled out near Kalskag"]
  })
}

test "a relay that hangs up on one address goes on taking everyone else's mail on time" {
  set_time_limit(120s)
  play(() => {
    (watched, followers) = followed_river()
    set_peer_behavior("smtp", Behavior { response: :status(421), path: "kalskag@example.com" })
    watched.report_jam()
    for turn in 1..=3 {
      wait(2m)
      expect followers.counts() == [0, 0, turn, 0]
      wait(20m)
      watched.report("Tuluksak", if turn == 1 { :steady } else { :falling })
    }
  })
}

test "a mail that the relay never confirms is sent again within ten minutes, but not in a flood" {
  set_time_limit(120s)
  failure = each<PeerResponse>(:drop, :stall)
  play(() => {
    (watched, followers) = followed_river()
    set_peer("smtp", failure)
    watched.report_jam()
    for _ in 0..3 { wait(10m) }
    times = followers.mail_to("tuluksak").map(it => it.at)
    expect times.size >= 3
    for i in 1..times.size {
      expect 4m <= Duration.from_ms(times[i] - times[i - 1]) <= 10m
    }
  })
}

// The last mail that's known to have gone has the present marks, but it isn't the last one read.
test "nobody is left with a mail that may have gone, once the marks are back as they were" {
  set_time_limit(120s)
  is_killed = each(false, true)
  play(() => {
    (watched, followers) = followed_river()
    watched.report_jam()
    watched.wait_until(3m)
    watched.report("Tuluksak", :steady)
    set_peer("smtp", if is_killed { :stall } else { :drop })
    watched.wait_until(13m)
    expect followers.subjects("tuluksak") == [jam, keep_watching]

    watched.report("Tuluksak", :falling)
    set_peer("smtp", :ok)
    if is_killed {
      kill()
      start([])
    }

    wait(10m)
    wait(10m)
    expect followers.subjects("tuluksak") == [jam, keep_watching, jam]
  })
}

test "a slow relay gets one copy, and following again meanwhile still starts afresh" {
  set_time_limit(120s)
  play(() => {
    (watched, followers) = followed_river()
    ((follower, _), id) = (followers.of("Tuluksak"), watched.river.id("Tuluksak"))
    set_peer("smtp", :slow(150s))
    watched.report_jam()
    watched.wait_until(2m)
    follower.send(Server.follows.stop(id))
    follower.send(Server.follows.start(id))
    watched.wait_until(13m)
    expect followers.counts() == [0, 1, 1, 0]
    watched.wait_until(20m)
    expect followers.counts() == [0, 1, 2, 0]
  })
}

// Plays the relay by hand, so as to act in the middle of a mail. Only Tuluksak has a follower,
// whose mail has got as far as asking to send its text.
fn begin_mail_by_hand() -> (WatchedRiver, Followers) {
  (watched, followers) = followed_river()
  followers.of("Kalskag").0.send(Server.follows.stop(watched.river.id("Kalskag")))
  start(["SMTP=127.0.0.1:2525"])
  listen_at("relay", 2525)
  watched.report_jam()
  expect relay_says("220 relay", 2m).starts_with("EHLO")
  expect ["MAIL", "RCPT", "DATA"].all(command => relay_says("250 ok").starts_with(command))
  (watched, followers)
}

fn relay_says(line: Str, patience: Duration = 2s) -> Text {
  write("relay", "{line}\r\n", patience).map(it => it.body).join("")
}

test "a mail that has begun isn't finished for someone who stops following, or is disabled" {
  set_time_limit(120s)
  meanwhile = each("nothing", "stops", "is disabled")
  play(() => {
    (watched, followers) = begin_mail_by_hand()
    (follower, id) = followers.of("Tuluksak")
    if meanwhile == "stops" {
      follower.send(Server.follows.stop(watched.river.id("Tuluksak")))
    }

    if meanwhile == "is disabled" {
      watched.river.cora.send(Server.people.set_disabled(id, true))
    }

    expect relay_says("354 go on").ends_with("\r\n.\r\n") == (meanwhile == "nothing")
  })
}

test "a mail that's refused at its last line counts as never sent" {
  set_time_limit(120s)
  (refusal, is_undone) = (each("451 later", "554 refused"), each(false, true))
  play(() => {
    (watched, followers) = begin_mail_by_hand()
    expect relay_says("354 go on").ends_with("\r\n.\r\n")
    _ = relay_says(refusal)
    _ = relay_says("221 bye")
    if is_undone { watched.report("Tuluksak", :steady) }
    start(["SMTP={mail_relay_address("smtp")}"])
    wait(9m)
    expect followers.subjects("tuluksak") == if is_undone { [] } else { [jam] }
  })
}

test "whatever fails while mail goes, each follower's last mail has the present marks" {
  set_time_limit(5m)
  is_undone = each(false, true)
  play(() => {
    (watched, followers) = followed_river()
    watched.report_jam()
    watched.wait_until(50s)
    simulate(() => wait(15s))
    if is_undone { watched.report("Tuluksak", :steady) }
    wait(12m, jumps: 12)
    subjects = followers.subjects("tuluksak")
    if is_undone {
      expect subjects.is_empty() or subjects.last() == keep_watching
    } else {
      expect subjects.last() == jam
    }

    expect followers.mail_to("aniak") == [] and followers.mail_to("bethel") == []
  })
}
