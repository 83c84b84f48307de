import server/scenarios { anonymous }
import ../share/sightings { Ice }
import ./breakup/history { hour, seen }
import ./breakup/model { LongJam, ModelReport, Step }
import ./helpers { TestRiver, point_names, river_with }
import ./main { play }

// Where the front crosses the first point, on the diagram that ends at this hour.
fn front(db: State, last_hour: Int, days: Days) -> Moment? {
  ending(db, hour(last_hour), none, days).lanes[0].broke_at
}

fn ice_at(changes: [(Int, Ice)]) -> State {
  river_with(changes.map(((at_hour, ice)) => (Text("Aniak"), seen(at_hour, :steady, ice))))
}

test "a spell lasts until the next sighting, or for twelve hours" {
  sightings = [seen(0, :steady), seen(5, :falling), seen(5, :rising), seen(30, :steady)]
  expect spells_in(History(sightings)) == [
    Spell { sighting: seen(0, :steady), until: hour(5) },
    Spell { sighting: seen(5, :rising), until: hour(17) },
    Spell { sighting: seen(30, :steady), until: hour(42) },
  ]
}

test "breakup reaches a point when its ice is first seen to let go" {
  (solid, moving, gone) = (seen(0, :steady), seen(5, :steady, :moving), seen(9, :steady, :gone))
  expect first_break(spells_in(History([solid, moving, gone])), hour(0)) == hour(5)
  expect first_break(spells_in(History([solid, moving, gone])), hour(6)) is none
  expect first_break(spells_in(History([solid, gone])), hour(0)) == hour(9)
  expect first_break(spells_in(History([moving])), hour(0)) == hour(5)
  expect first_break(spells_in(History([each(solid, gone)])), hour(0)) is none
}

test "ice that moves, holds still and moves again lets go only once, on any diagram" {
  db = ice_at([(0, :solid), (40, :moving), (60, :solid), (90, each(Ice.moving, Ice.gone))])
  expect front(db, 100, days: each(3, 7, 14)) == hour(40)
  expect front(db, 100, days: 1) is none
  expect front(db, 50, days: 1) == hour(40)
}

test "it's a new breakup once the ice hasn't let go for thirty days" {
  (again, expected) = each((200, none), (719, none), (720, some(hour(720))))
  db = ice_at([(0, :moving), (1, :solid), (2, :solid), (again, :moving)])
  expect front(db, again, days: 1) == expected
}

test "last spring's open water doesn't hide this spring's front" {
  expect front(ice_at([(0, :moving), (9, :gone), (8_760, :moving)]), 8_760, days: 1) == hour(8_760)
}

test "every diagram has the same front as the whole record" (steps: [(u8, Ice); 12], days: Days) {
  var changes = List<(Int, Ice)>(), latest = 0
  for (pause, ice) in steps {
    latest += [0, 1, 24, 100, 400, 719, 720][pause % 7]
    changes.push((latest, ice))
  }

  db = ice_at(changes)
  all = spells_in(History(db.reports.all().values().map(it => it.sighting)))
  for (at_hour, _) in changes {
    for last_hour in [at_hour, at_hour + 24 * days] {
      so_far = all.filter(it => it.sighting.seen_at <= hour(last_hour))
      expect front(db, last_hour, days) == first_break(so_far, hour(last_hour - 24 * days))
    }
  }
}

test "an episode goes on unbroken while another begins" {
  histories = [seen(0, :rising), seen(1, :falling), seen(4, :rising), seen(4, :falling)].map(
    it => History([it])
  )
  (first, second) = (Bracket { upper: 0, lower: 1 }, Bracket { upper: 2, lower: 3 })
  expect episodes_in(marks.replay(histories, hour(0), hour(12)), hour(12)) == [
    Episode { bracket: first, is_confirmed: true, start: hour(1), end: hour(12) },
    Episode { bracket: second, is_confirmed: true, start: hour(4), end: hour(12) },
    Episode { bracket: first, is_confirmed: false, start: hour(12), end: hour(12) },
  ]
}

test "the diagram's spells and episodes agree with the model in every hour" (
  steps: [Step; 16],
  days: Days,
  shown_until: u8,
) {
  compare_with_model(model.reports_for(steps), days, shown_until)
}

test "the diagram of a long jam agrees with the model too" (jam: LongJam, days: Days, extra: u8) {
  compare_with_model(jam.reports(), days, 330 + Int(extra))
}

fn compare_with_model(sent: [ModelReport], days: Days, last: Int) {
  db = river_with(sent.map(it => (point_names[it.point], seen(it.hour, it.water))))
  shown = ending(db, hour(2_000), hour(last), days)
  expected = model.hourly_marks(sent, shown.lanes.size, last)
  for asked in max(last - 24 * days, 0)..last {
    at = hour(asked)
    expect shown.episodes.filter(it => it.start <= at < it.end).map(describe).sorted()
      == expected[asked]
    for point, lane in shown.lanes {
      spells = lane.spells.filter(it => it.sighting.seen_at <= at < it.until)
      expect spells.size <= 1
        and spells.first()?.sighting.water == model.water_at(sent, point, asked)
    }
  }
}

fn describe(episode: Episode) -> Text {
  doubt = if episode.is_confirmed { "" } else { "?" }
  "{episode.bracket.upper}-{episode.bracket.lower}{doubt}"
}

test "the diagram can look back, but never ahead" with scenarios {
  play(() => {
    river = TestRiver()
    _ = river.observer("ann", ["Aniak"]).0.send(river.report("Aniak", :solid, :steady, ago: 2h))
    past = anonymous().send(Server.timeline.ending(Clock.now() - 3h, 1))
    expect not past.is_current and past.lanes[0].spells.is_empty()
    future = anonymous().send(Server.timeline.ending(Clock.now() + 900h, 1))
    expect future.is_current and future.end <= Clock.now() and future.lanes[0].spells.size == 1
  })
}
