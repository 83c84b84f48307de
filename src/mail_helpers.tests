// What the scenes about mail share.
import server/scenarios { Checkpoint, OutgoingCall, TestClient, checkpoint, move_clock, wait }
import ../share/sightings { Water }
import ./follows
import ./helpers { TestRiver }
import ./people { invited }

// Each settlement has one follower, whose name is the settlement's in lower case. Ann reports for
// every point. Times count from `start`.
pub type Villages {
  pub river: TestRiver,
  pub ann: TestClient,
  pub followers: Map<Text, (TestClient, Text)>,
  pub start: Moment,
  since: Checkpoint,
}

pub fn Villages.new() -> Villages {
  river = TestRiver()
  (ann, _) = river.observer("ann", ["Aniak", "Kalskag", "Bluff", "Tuluksak", "Bethel"])
  var followers = Map<Text, (TestClient, Text)>()
  for name in ["Aniak", "Kalskag", "Tuluksak", "Bethel"] {
    (client, id) = invited(name.lower_ascii())
    client.send(Server.follows.start(river.id(name)))
    followers[name] = (client, id)
  }

  Villages { river, ann, followers, start: Clock.now(), since: checkpoint() }
}

pub fn Villages.report(self, name: Str, water: Water, ago: Duration = 0s) -> ignorable Text {
  @ann.send(@river.report(name, :solid, water, ago))
}

// Kalskag is rising and Tuluksak falling. Returns the id of Tuluksak's report.
pub fn Villages.report_jam(self) -> ignorable Text {
  @report("Kalskag", :rising)
  @report("Tuluksak", :falling)
}

// Tuluksak reports falling at hour 0, and never again. Kalskag reports rising and Bethel steady,
// then and every six hours. This plays the part of that from `since` until `end`.
pub fn Villages.report_long_jam_until(self, end: Duration, since: Duration = 0s) {
  for hour in 0..24 by 6 {
    if 1h * hour < since or end <= 1h * hour { continue }
    if hour == 0 { @report("Tuluksak", :falling) } else { @wait_until(1h * hour) }
    @report("Kalskag", :rising)
    @report("Bethel", :steady)
  }

  @wait_until(end)
}

pub fn Villages.wait_until(self, time: Duration) { wait(@start + time - Clock.now()) }

// This is quicker than waiting, and the server looks at the river just once on the way.
pub fn Villages.skip_to(self, time: Duration) {
  move_clock(@start + time - Clock.now())
  wait(5s)
}

pub fn Villages.mail_to(self, name: Str) -> List<OutgoingCall> {
  @since.outgoing_calls("MAIL {name}@example.com")
    .filter(it => it.header("subject") != "You're invited")
}

pub fn Villages.subjects(self, name: Str) -> List<Text> {
  @mail_to(name).map(it => it.header("subject"))
}

// How many mails each settlement's follower has had, going downstream.
pub fn Villages.counts(self) -> List<Int> {
  ["aniak", "kalskag", "tuluksak", "bethel"].map(name => @mail_to(name).size)
}

// A mail's paragraphs, up to the four that every mail ends with.
pub fn news_in(mail: OutgoingCall) -> List<Text> {
  paragraphs = mail.body.lines().filter(line => not line.is_blank())
  paragraphs[..paragraphs.size - 4].map(it => Text(it))
}
