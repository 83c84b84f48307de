// Every word that a follower can be mailed. Before you change one, ask whether it could be read as
// an all-clear.
import smtp
import ../share/places { PlaceName, Point }
import ../share/sightings { Sighting, Water }
import ./helpers { moment, river_with }
import ./state { SavedPoint, State }

// 3:04 AM in Alaska.
const night = moment("2027-05-04T11:04:00Z")

fn seen(name: Str, water: Water, ago: Duration = 0s) -> (Text, Sighting) {
  (name, Sighting { seen_at: night - ago, ice: :solid, water })
}

fn letter_for(db: State, point_id: Str) -> Letter {
  about(overview.current(db, night), point_id, "https://app.example")
}

fn expected(name: Str, subject: Str, paragraphs: [Str]) -> Letter {
  text = """
    {paragraphs.join("\n\n")}

    This is as of May 4, 3:04 AM, Alaska time.

    For the latest at {name}, see https://app.example/at/{name.lower_ascii()}

    To stop following {name}, open that link, sign in and press "Stop following".

    These are people's own sightings, and not a forecast. The National Weather Service issues official flood warnings. In an emergency, call 911.

    """
  Letter { subject, text }
}

test "a possible jam has these words, above and below" {
  db = river_with([seen("Kalskag", :rising), seen("Tuluksak", :falling)])
  expect letter_for(db, "kalskag") == expected("Kalskag", "Possible jam near Kalskag", [
    "Possible jam between Kalskag and Tuluksak. Kalskag is just above. Water may back up.",
  ])
  expect letter_for(db, "tuluksak") == expected("Tuluksak", "Possible jam near Tuluksak", [
    "Possible jam between Kalskag and Tuluksak. Tuluksak is just below. A surge may come if it lets go.",
  ])
}

test "a jam that isn't ruled out has these words, inside" {
  db = river_with([seen("Kalskag", :rising, ago: 13h), seen("Tuluksak", :falling, ago: 13h)])
  expect letter_for(db, "tuluksak") == expected("Tuluksak", "Jam not ruled out near Tuluksak", [
    "Jam not ruled out between Aniak and Bethel. Tuluksak is inside. The jam may be on either side.",
  ])
}

test "marks go downstream, and any possible jam among them gives the subject" {
  db = river_with([
    seen("Aniak", :rising, ago: 13h),
    seen("Kalskag", :falling, ago: 2h),
    seen("Bluff", :rising),
    seen("Tuluksak", :falling),
  ])
  expect letter_for(db, "kalskag") == expected("Kalskag", "Possible jam near Kalskag", [
    "Jam not ruled out between Aniak and Kalskag. Kalskag is just below. A surge may come if it lets go.",
    "Possible jam between Bluff and Tuluksak. Kalskag is just above. Water may back up.",
  ])
}

test "with no marks left, a mail says to keep watching, and a practice's says what it is" {
  keep_watching = "Tuluksak is no longer named in a mark. A jam may still be holding, or may have let go and sent a surge. Keep watching the river."
  expect letter_for(river_with([]), "tuluksak")
    == expected("Tuluksak", "Keep watching the river at Tuluksak", [keep_watching])
  expect letter_for(State { ..river_with([]), is_practice: true }, "tuluksak")
    == expected("Tuluksak", "PRACTICE: Keep watching the river at Tuluksak", [
      "This is a practice. The reports are made up, and say nothing about the real river.",
      keep_watching,
    ])
}

fn expect_sendable(name: PlaceName) {
  var db = river_with([seen("Kalskag", :rising), seen("Tuluksak", :falling)])
  db.points.put("kalskag", SavedPoint { point: Point { name, mile: 30 } })
  Letter { subject, text } = letter_for(db, "kalskag")
  mailbox = smtp.Mailbox { name: "", address: smtp.Address.parse("a@example.com") else never }
  smtp.Mail { sender: mailbox, to: [mailbox], subject, text }.validate()
}

test "no name keeps a mail from being sent" (name: PlaceName) { expect_sendable(name) }

test "a name with a control character doesn't either" {
  expect_sendable(
    each<PlaceName>("Kal\r\nBcc: b@example.com", "Kal\tskag", "Kal\u{7f}", "Kal\u{0}")
  )
}
