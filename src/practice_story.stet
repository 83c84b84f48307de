// Three invented days on the Kuskokwim. A jam forms below Crooked Creek and lets go, and another
// is forming near Tuluksak, whose observer has gone silent. The miles are only rough.
import ../share/places { Mile, PlaceName, Point, PointKind }
import ../share/sightings { Ice, Sighting, Water }

// `ice` and `water` have a symbol for every six hours, and a space where nobody looked.
pub type Chapter { pub readonly point: Point, ice: Text, water: Text }

fn Chapter.new(
  name: PlaceName,
  mile: Mile,
  ice: Str,
  water: Str,
  kind: PointKind = :settlement,
) -> Chapter {
  Chapter { point: Point { name, mile, kind }, ice, water }
}

pub const story: List<Chapter> = [
  Chapter("Sleetmute", 0, "SMMMGGGGGGGG", "-^^--vv-----"),
  Chapter("Crooked Creek", 38, "SSMMSSMMGGGG", "--^^^^vvv---"),
  Chapter("Napaimute", 90, "S  SSSMMMGGG", "-  vvv^^vv--"),
  Chapter("Chuathbaluk", 112, "SSSSSSSMMMGG", "----vv-^-vv-"),
  Chapter("Aniak", 123, "SSSSSSSSMMMG", "-----v-^^-vv"),
  Chapter("Kalskag", 155, "SSS   SSSMMM", "---   --^^^^"),
  Chapter("Coffee's Bend", 172, "  S   S  SMM", "  -   -  -^^", kind: :lookout),
  Chapter("Tuluksak", 215, "SSSSSSSSS", "---------"),
  Chapter("Akiak", 237, "SSSSSSSSSSSS", "----------vv"),
  Chapter("Akiachak", 252, "SS  SSSSSSSS", "--  -------v"),
  Chapter("Bethel", 280, "SSSSSSSSSSSS", "------------"),
]

pub fn Chapter.sightings(self, now: Moment) -> List<Sighting> {
  claim every sighting in result { sighting.seen_at <= now }

  // Real observers don't all look at once.
  first_look = now.round_down(1m) - 69h + 1m * (@point.mile.units % 113)
  var all = List<Sighting>()
  for turn, symbol in @ice.bytes {
    if symbol == ' ' { continue }
    all.push(Sighting {
      seen_at: first_look + 6h * turn,
      ice: ice_for(symbol),
      water: water_for(@water[turn]),
    })
  }

  all.filter(sighting => sighting.seen_at <= now)
}

table ice_for(symbol: u8) -> Ice {
  'S'  => :solid
  'M'  => :moving
  else => :gone
}

table water_for(symbol: u8) -> Water {
  '^'  => :rising
  'v'  => :falling
  else => :steady
}
