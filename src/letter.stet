// What a follower's mail says. None of it may read as an all-clear.
import tzdata
import unicode
import ../share/wording { fine_print, mark_label, practice_detail, practice_title }
import ./namings
import ./overview { Overview }
import ./state { Naming }

pub data Letter { subject: Text, text: Text }

pub fn about(shown: Overview, point_id: Str, site_url: Href) -> Letter {
  (name, marks) = (name_of(shown, point_id), namings.of(shown, point_id))
  var subject = subject_for(marks, name)
  var paragraphs = marks.map(mark => paragraph_for(mark, name, shown))

  // A mark also goes when the water merely levels off, or when the jam breaks.
  if marks.is_empty() {
    paragraphs.push(
      "{name} is no longer named in a mark. A jam may still be holding, or may have let go and sent a surge. Keep watching the river."
    )
  }

  if shown.is_practice {
    subject = "PRACTICE: {subject}"
    paragraphs.insert(0, "{practice_title} {practice_detail}")
  }

  link: Href = "{site_url}/at/{point_id}"
  paragraphs += [
    "This is as of {alaska_time(shown.as_of)}, Alaska time.",
    "For the latest at {name}, see {link}",
    "To stop following {name}, open that link, sign in and press \"Stop following\".",
    fine_print,
  ]
  Letter { subject, text: "{paragraphs.join("\n\n")}\n" }
}

fn subject_for(marks: [Naming], name: Str) -> Text {
  if marks.is_empty() { return "Keep watching the river at {name}" }
  "{mark_label(marks.any(mark => mark.is_confirmed))} near {name}"
}

fn paragraph_for(mark: Naming, name: Str, shown: Overview) -> Text {
  stretch = "between {name_of(shown, mark.upper_id)} and {name_of(shown, mark.lower_id)}"
  "{mark_label(mark.is_confirmed)} {stretch}. {name} is {mark.side.label.lower_ascii()}. {mark.side.risk}"
}

// A name may have a tab or a line break in it, and a mail with one in its subject can't be sent.
fn name_of(shown: Overview, point_id: Str) -> Text {
  listed = shown.points.first_where(it => it.id == point_id) else panic("it's on the river")
  unicode.split_where(listed.point.name, c => c < ' ' or c == '\u{7f}').join(" ")
}

// As in "May 4, 3:04 PM", which is how the page writes it.
fn alaska_time(at: Moment) -> Text {
  zone = tzdata.load("America/Anchorage") else panic("the zones are built in")
  zone.format("%b %-d, %-I:%M %p", at)
}
