// Reads a river such as "^?v", in which the water rises, is unknown, and then falls. "-" is steady.
pub fn river(picture: Str) -> List<Water?> { picture.bytes.map(water_for) }

table water_for(symbol: u8) -> Water? {
  '^'  => :rising
  '-'  => :steady
  'v'  => :falling
  else => none
}

fn jams_in(picture: Str) -> List<(Int, Int)> {
  possible_jams(river(picture)).map(jam => (Int(jam.upper), Int(jam.lower)))
}

test "rising water above falling water is a possible jam" {
  expect jams_in("^v") == [(0, 1)]
  expect jams_in("^^vv") == [(1, 2)]
  expect jams_in("^v^v") == [(0, 1), (2, 3)]
}

test "unknown points widen the bracket" { expect jams_in("?^??v?") == [(1, 4)] }

test "nothing else is a possible jam" {
  expect jams_in(each("", "^", "v^", "^-v", "^??", "??v")).is_empty()
}

test "a silent end moves out to the nearest point that's reporting, or to the river's end" {
  (picture, upper, lower) = each(
    ("-??^v??-", 3, 4),
    ("--??v??-", 1, 4),
    ("-??^??--", 3, 6),
    ("--^??v--", 2, 5),
    ("????????", 0, 7),
  )
  expect widened(Bracket { upper: 3, lower: 4 }, river(picture)) == Bracket { upper, lower }
}

test "the nearest settlements are found past any lookouts" {
  kinds: List<PointKind> = [
    :settlement, :settlement, :lookout, :settlement, :lookout, :lookout, :settlement, :settlement,
  ]
  expect settlements_near(Bracket { upper: 2, lower: 5 }, kinds)
    == Settlements { above: 1, inside: [3], below: 6 }
  expect settlements_near(Bracket { upper: 0, lower: 1 }, kinds)
    == Settlements { above: 0, inside: [], below: 1 }
  expect settlements_near(Bracket { upper: 0, lower: 1 }, kinds[4..6])
    == Settlements { above: none, inside: [], below: none }
}
