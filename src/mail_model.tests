// Plays generated events, one a minute, and compares the mail with the rules in NOTES.md. The model
// knows only what a visitor is sent, and what each follower has done and been mailed.
import tasks
import server/scenarios { anonymous, kill, set_peer, start, wait }
import ../share/sightings { Water }
import ./follows
import ./mail_helpers { Followers, followed_river, news_in }
import ./main { play }
import ./overview { Overview }

const points: List<Text> = ["Aniak", "Kalskag", "Bluff", "Tuluksak", "Bethel"]
const settlements: List<Text> = ["Aniak", "Kalskag", "Tuluksak", "Bethel"]

// A report that's nearly stale goes silent eight minutes later.
type Event =
  | report(point: u8, water: Water, is_nearly_stale: Bool)
  | jam(upper: u8)
  | toggle_follows(who: [Bool; 4])
  | toggle_relay
  | restart
  | quiet

data Inbox {
  is_following: Bool = true,
  count: Int = 0,
  last_marks: List<Text> = [],
  last_minute: Moment? = none,
  minutes_due: Int = 0,
}

fn marks_naming(shown: Overview, name: Str) -> List<Text> {
  var paragraphs = List<Text>()
  for upper, upper_name in points {
    for warning in shown.warnings {
      if warning.mark.bracket.upper != upper { continue }
      is_confirmed = warning.mark.suspicion.unconfirmed_since is none
      label = if is_confirmed { "Possible jam" } else { "Jam not ruled out" }
      opening = "{label} between {upper_name} and {points[warning.mark.bracket.lower]}. {name} is"
      (near, here) = (warning.settlements, points.find(name) else never)
      if near.above == here { paragraphs.push("{opening} just above. Water may back up.") }
      if near.inside.has(here) {
        paragraphs.push("{opening} inside. The jam may be on either side.")
      }

      if near.below == here {
        paragraphs.push("{opening} just below. A surge may come if it lets go.")
      }
    }
  }

  paragraphs
}

// The server looks at the river once in each of the model's minutes, and nothing changes after
// that.
fn Inbox.check(edit self, followers: Followers, name: Str, shown: Overview, is_relay_up: Bool) {
  (marks, mails) = (marks_naming(shown, name), followers.mail_to(name.lower_ascii()))
  for i in @count..mails.size {
    mail = mails[i]
    expect @is_following and marks != @last_marks
    expect mail.body.contains("no longer named") == marks.is_empty()
    if not marks.is_empty() { expect news_in(mail) == marks }
    if i > 0 { expect Duration.from_ms(mail.at - mails[i - 1].at) >= 10m }
    (@last_marks, @last_minute) = (copy marks, shown.as_of)
  }

  @count = mails.size
  has_waited = @last_minute.map(last => shown.as_of - last >= 10m) else true
  is_due = @is_following and marks != @last_marks and has_waited
  @minutes_due = if is_due and is_relay_up { @minutes_due + 1 } else { 0 }
  expect @minutes_due < 2
}

test "mail goes just when it's due, with the present marks" (events: [Event; 30]) with scenarios {
  set_time_limit(120s)
  play(() => {
    (watched, followers) = followed_river()
    var inboxes = settlements.map(_ => Inbox {}), is_relay_up = true
    wait(Clock.now().round_down(1m) + 58s - Clock.now())
    for event in events.list() + List.filled(12, Event.quiet) {
      minute = Clock.now().round_down(1m) + 1m
      match event {
        :report(point, water, is_nearly_stale) => {
          watched.report(points[point % 5], water, if is_nearly_stale { 12h - 8m } else { 0s })
        }
        :jam(upper) => {
          watched.report(points[upper % 4], :rising, 12h - 15m)
          watched.report(points[upper % 4 + 1], :falling, 12h - 25m)
        }
        :toggle_follows(who) => {
          // They all press at once.
          _ = tasks.map_index(4, i => {
            ((follower, _), id) = (followers.of(settlements[i]), watched.river.id(settlements[i]))
            if who[i] and inboxes[i].is_following { follower.send(Server.follows.stop(id)) }
            if who[i] and not inboxes[i].is_following { follower.send(Server.follows.start(id)) }
          })

          for i in 0..4 {
            if who[i] {
              (inboxes[i].is_following, inboxes[i].last_marks) = (not inboxes[i].is_following, [])
            }
          }
        }
        :toggle_relay => {
          is_relay_up = not is_relay_up
          set_peer("smtp", if is_relay_up { :ok } else { :down }, optional: true)
        }
        :restart => {
          kill()
          start([])
        }
        :quiet => {}
      }

      wait(minute + 58s - Clock.now())
      shown = anonymous().send(Server.overview.current())
      for i, name in settlements { inboxes[i].check(followers, name, shown, is_relay_up) }
    }
  })
}
