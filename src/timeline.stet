// What the diagram of distance against time shows, which anyone may ask.
import server/backend { Now }
import ../share/jam_marks { Bracket }
import ../share/places { Point }
import ../share/sightings { Sighting }
import ./breakup/history { History, are_in_order, silence_limit }
import ./breakup/marks { Frame }
import ./points
import ./reported
import ./state { State }

pub type Days = Int where 1 <= it <= 14, "The diagram shows from 1 to 14 days."

// Ice that lets go again within this time, as after a jam, is still in the same breakup. A server
// is used year after year, so the front can't just be the first time ever.
const longest_pause = 720h

// A sighting, and when it stopped being the point's current one.
pub data Spell { sighting: Sighting, until: Moment }

pub data Lane { key id: Text, point: Point, spells: List<Spell>, broke_at: Moment? }

// A time during which a stretch was marked.
pub data Episode { bracket: Bracket, is_confirmed: Bool, start: Moment, end: Moment }

pub data Timeline {
  start: Moment,
  end: Moment,
  is_current: Bool,
  is_practice: Bool,
  lanes: List<Lane>,
  episodes: List<Episode>,
}

export query ending(db: State, now: Now, until: Moment?, days: Days) -> Timeline by anyone {
  claim if succeeds { result.is_practice == db.is_practice }

  end = min(max(until else now, Moment.epoch()), now).round_down(1m)
  start = end - 24h * days
  var histories = List<History>(), lanes = List<Lane>()
  for listed in points.in_order(db) {
    seen = reported.history_of(db, listed.id, start - max(marks.memory, longest_pause), end)
    spells = spells_in(seen)
    lanes.push(Lane {
      id: listed.id,
      point: listed.point,
      spells: spells.filter(spell => spell.until > start),
      broke_at: first_break(spells, start),
    })

    histories.push(seen)
  }

  episodes = episodes_in(marks.replay(histories, start, end), end)
  Timeline {
    start,
    end,
    is_current: end == now.round_down(1m),
    is_practice: db.is_practice,
    lanes,
    episodes,
  }
}

// A sighting that was corrected never stood, so it has no spell.
fn spells_in(seen: History) -> List<Spell> {
  claim every spell in result { spell.until <= spell.sighting.seen_at + 12h }
  claim are_in_order(result.map(it => it.sighting))

  var spells = List<Spell>()
  for i, sighting in seen.sightings {
    invariant every spell in spells {
      any made in 0..i { spell.sighting == seen.sightings[made] }
    }

    invariant are_in_order(spells.map(it => it.sighting))

    expiry = sighting.seen_at + silence_limit
    until = min(seen.sightings.get(i + 1)?.seen_at else expiry, expiry)
    if until > sighting.seen_at { spells.push(Spell { sighting, until }) }
  }

  spells
}

// When the ice was first seen to let go, or none if that was before `start` or hasn't happened.
fn first_break(spells: [Spell], start: Moment) -> Moment? {
  proved require are_in_order(spells.map(it => it.sighting))

  // So a diagram's start can only hide a breakup, and never move it.
  claim if result is some(at) {
    start <= at
      and any i, spell in spells { begins_a_breakup(spells, i) and spell.sighting.seen_at == at }
  }

  claim every i, spell in spells {
    if begins_a_breakup(spells, i) and start <= spell.sighting.seen_at {
      result is some(at) and at <= spell.sighting.seen_at
    }
  }

  var last_break: Moment? = none
  for i, spell in spells {
    invariant if last_break is some(last) {
      any earlier in 0..i {
        lets_go(spells, earlier) and spells[earlier].sighting.seen_at == last
      }
    }

    invariant every earlier in 0..i {
      if lets_go(spells, earlier) {
        last_break is some(last) and spells[earlier].sighting.seen_at <= last
      }
    }

    invariant every earlier in 0..i {
      if begins_a_breakup(spells, earlier) { spells[earlier].sighting.seen_at < start }
    }

    at = spell.sighting.seen_at
    if not lets_go(spells, i) { continue }
    is_repeat = last_break is some(last) and at - last < longest_pause
    if at >= start and not is_repeat { return at }
    last_break = at
  }

  none
}

spec fn begins_a_breakup(spells: [Spell], i: Int) -> Bool {
  0 <= i < spells.size and lets_go(spells, i) and every earlier in 0..i {
    if lets_go(spells, earlier) {
      spells[i].sighting.seen_at - spells[earlier].sighting.seen_at >= 24h * 30
    }
  }
}

fn lets_go(spells: [Spell], i: Int) -> Bool {
  require 0 <= i < spells.size

  (previous, sighting) = (spells.get(i - 1)?.sighting, spells[i].sighting)
  was_solid = previous?.ice == :solid
  was_watched = previous is some(last) and sighting.seen_at - last.seen_at < longest_pause
  match sighting.ice {
    :solid => false
    :moving => was_solid or not was_watched
    // With nothing to compare it to, open water may have been there for weeks.
    :gone => was_solid
  }
}

fn episodes_in(frames: [Frame], end: Moment) -> List<Episode> {
  var episodes = List<Episode>()
  for i, frame in frames {
    until = frames.get(i + 1)?.at else end
    for mark in frame.marks {
      (bracket, is_confirmed) = (mark.bracket, mark.is_confirmed())
      ongoing = episodes.find_last_where(
        it => it.end == frame.at and it.bracket == bracket and it.is_confirmed == is_confirmed
      )
      match ongoing {
        some(index) => episodes[index].end = until
        none => episodes.push(Episode { bracket, is_confirmed, start: frame.at, end: until })
      }
    }
  }

  episodes
}
