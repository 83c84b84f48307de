// What the scenes about mail share.
import server/scenarios { Checkpoint, OutgoingCall, TestClient, checkpoint }
import ./follows
import ./helpers { WatchedRiver }
import ./people { invited }

// Each settlement has one follower, whose name is the settlement's in lower case.
pub type Followers { by_settlement: Map<Text, (TestClient, Text)>, since: Checkpoint }

// The river's times count from when they've all begun to follow.
pub fn followed_river() -> (WatchedRiver, Followers) {
  watched = WatchedRiver()
  var by_settlement = Map<Text, (TestClient, Text)>()
  for name in ["Aniak", "Kalskag", "Tuluksak", "Bethel"] {
    (client, id) = invited(name.lower_ascii())
    client.send(Server.follows.start(watched.river.id(name)))
    by_settlement[name] = (client, id)
  }

  (WatchedRiver { ..watched, start: Clock.now() }, Followers { by_settlement, since: checkpoint() })
}

// This settlement's follower, and their account's id.
pub fn Followers.of(self, settlement: Str) -> (TestClient, Text) { @by_settlement[settlement] }

pub fn Followers.mail_to(self, name: Str) -> List<OutgoingCall> {
  @since.outgoing_calls("MAIL {name}@example.com")
    .filter(it => it.header("subject") != "You're invited")
}

pub fn Followers.subjects(self, name: Str) -> List<Text> {
  @mail_to(name).map(it => it.header("subject"))
}

// How many mails each settlement's follower has had, going downstream.
pub fn Followers.counts(self) -> List<Int> {
  ["aniak", "kalskag", "tuluksak", "bethel"].map(name => @mail_to(name).size)
}

// A mail's paragraphs, up to the four that every mail ends with.
pub fn news_in(mail: OutgoingCall) -> List<Text> {
  paragraphs = mail.body.lines().filter(line => not line.is_blank())
  paragraphs[..paragraphs.size - 4].map(it => Text(it))
}
