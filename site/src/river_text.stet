// The river's present state as plain text, to read out on the radio or to forward.
import unicode
import ../../share/wording { Side, fine_print, mark_label, practice_detail, practice_title }
import ../../src/overview { Overview, PointNow, Warning }
import ./alaska_time
import ./warnings { notice_text, words_in_place_of_marks }

pub fn of(river_name: Str, now: Overview, address: Str) -> Text {
  paragraphs_of(river_name, now, address).join("\n\n")
}

fn paragraphs_of(river_name: Str, now: Overview, address: Str) -> List<Text> {
  claim if now.is_practice { result[0].starts_with("This is a practice.") }

  // Between the river's name and the last three, there's just what's said about jams.
  claim result[(if now.is_practice { 2 } else { 1 })..result.size - 3] == about_jams(now)

  var paragraphs = List<Text>()

  // The text leaves the page's banner behind, and a made-up jam mustn't pass for a real one.
  if now.is_practice { paragraphs.push("{practice_title} {practice_detail}") }
  paragraphs.push("{one_line(river_name)}, as of {alaska_time.fixed_text(now.as_of)} Alaska time.")
  paragraphs += about_jams(now)
  paragraphs += [now.points.map(point_line).join("\n"), "For the latest, see {address}", fine_print]
  paragraphs
}

// The screen has the possible jams first, and these go downstream.
fn about_jams(now: Overview) -> List<Text> {
  claim every it in now.warnings { result.has(one_line(mark_text(it, now.points))) }
  claim every it in now.notices { result.has(one_line(notice_text(it, now.points))) }
  claim every paragraph in result {
    (any it in now.warnings { paragraph == one_line(mark_text(it, now.points)) })
      or (any it in now.notices { paragraph == one_line(notice_text(it, now.points)) })
      or words_in_place_of_marks(now) == paragraph
  }

  // Saying nothing about jams could be heard as saying that there are none.
  claim not result.is_empty()

  downstream = now.warnings.sorted_by(it => (it.mark.bracket.upper, it.mark.bracket.lower))
  var paragraphs = downstream.map(it => one_line(mark_text(it, now.points)))
  if words_in_place_of_marks(now) is some(words) { paragraphs.push(words) }
  paragraphs + now.notices.map(it => one_line(notice_text(it, now.points)))
}

fn mark_text(warning: Warning, points: [PointNow]) -> Text {
  (bracket, near) = (warning.mark.bracket, warning.settlements)
  label = mark_label(warning.mark.is_confirmed())
  var text =
    "{label} between {points[bracket.upper].point.name} and {points[bracket.lower].point.name}."
  if near.above is some(above) { text += side_text(:above, [above], points) }
  if not near.inside.is_empty() { text += side_text(:inside, near.inside, points) }
  if near.below is some(below) { text += side_text(:below, [below], points) }
  text
}

fn side_text(side: Side, positions: [Size], points: [PointNow]) -> Text {
  " {side.label}: {positions.map(i => points[i].point.name).join(", ")}. {side.risk}"
}

fn point_line(row: PointNow) -> Text {
  name = one_line(row.point.name)
  :reporting(seen) = row.condition else return "{name}: unknown."
  "{name}: ice {seen.ice.name}, water {seen.water.name}, seen {alaska_time.fixed_text(seen.seen_at)}."
}

// The other control characters go too, since a clipboard may end its text at a zero byte.
fn one_line(text: Str) -> Text {
  unicode.split_where(text.replace("\r\n", "\n"), is_break_or_control).join(" ")
}

fn is_break_or_control(c: Char) -> Bool {
  c < ' ' or c is '\u{7f}'..='\u{9f}' | '\u{2028}' | '\u{2029}'
}
