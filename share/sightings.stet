// What an observer sees of the river.

pub table Ice | label: Str | hint: Str {
  solid       | "Solid"    | "Holding still"
  moving      | "Moving"   | "On the move"
  gone        | "Gone"     | "Open water"
}

pub table Water | label: Str | hint: Str {
  rising        | "Rising"   | "Coming up"
  steady        | "Steady"   | "No change"
  falling       | "Falling"  | "Going down"
}

pub data Sighting { seen_at: Moment, ice: Ice, water: Water }

pub type Note = Text where it.char_count() <= 300, "Keep the note to 300 characters."
