import server/scenarios { anonymous }
import ./breakup/history { hour, seen }
import ./helpers { TestRiver }
import ./main { play }

test "a spell lasts until the next sighting, or for twelve hours" {
  sightings = [seen(0, :steady), seen(5, :falling), seen(5, :rising), seen(30, :steady)]
  expect spells_in(History(sightings)) == [
    Spell { sighting: seen(0, :steady), until: hour(5) },
    Spell { sighting: seen(5, :rising), until: hour(17) },
    Spell { sighting: seen(30, :steady), until: hour(42) },
  ]
}

test "breakup reaches a point when its ice is first seen to let go" {
  (solid, moving, gone) = (seen(0, :steady), seen(5, :steady, :moving), seen(9, :steady, :gone))
  expect first_break(spells_in(History([solid, moving, gone])), hour(0)) == hour(5)
  expect first_break(spells_in(History([solid, moving, gone])), hour(6)) is none
  expect first_break(spells_in(History([solid, gone])), hour(0)) == hour(9)
  expect first_break(spells_in(History([moving])), hour(0)) == hour(5)
  expect first_break(spells_in(History([each(solid, gone)])), hour(0)) is none
}

test "an episode goes on unbroken while another begins" {
  histories = [seen(0, :rising), seen(1, :falling), seen(4, :rising), seen(4, :falling)].map(
    it => History([it])
  )
  (first, second) = (Bracket { upper: 0, lower: 1 }, Bracket { upper: 2, lower: 3 })
  expect episodes_in(marks.replay(histories, hour(0), hour(12)), hour(12)) == [
    Episode { bracket: first, is_confirmed: true, start: hour(1), end: hour(12) },
    Episode { bracket: second, is_confirmed: true, start: hour(4), end: hour(12) },
    Episode { bracket: first, is_confirmed: false, start: hour(12), end: hour(12) },
  ]
}

test "the diagram can look back, but never ahead" with scenarios {
  play(() => {
    river = TestRiver()
    _ = river.observer("ann", ["Aniak"]).0.send(river.report("Aniak", :solid, :steady, ago: 2h))
    past = anonymous().send(Server.timeline.ending(Clock.now() - 3h, 1))
    expect not past.is_current and past.lanes[0].spells.is_empty()
    future = anonymous().send(Server.timeline.ending(Clock.now() + 900h, 1))
    expect future.is_current and future.end <= Clock.now() and future.lanes[0].spells.size == 1
  })
}
