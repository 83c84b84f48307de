// The words that the page and the mail both use.

pub fn mark_label(is_confirmed: Bool) -> Text {
  if is_confirmed { "Possible jam" } else { "Jam not ruled out" }
}

// Where a settlement is, beside a mark that names it.
pub table Side | label: Str   | risk: Str {
  above        | "Just above" | "Water may back up."
  inside       | "Inside"     | "The jam may be on either side."
  below        | "Just below" | "A surge may come if it lets go."
}

pub const practice_title = "This is a practice."
pub const practice_detail = "The reports are made up, and say nothing about the real river."

pub const fine_print = "These are people's own sightings, and not a forecast. The National Weather Service issues official flood warnings. In an emergency, call 911."
