// What the diagram of distance against time shows, which anyone may ask.
import server/backend { Now }
import ../share/places { Point }
import ../share/sightings { Sighting }
import ./breakup/brackets { Bracket }
import ./breakup/history { History, silence_limit }
import ./breakup/marks { Frame }
import ./points
import ./reported
import ./state { State }

pub type Days = Int where 1 <= it <= 14, "The diagram shows from 1 to 14 days."

// A sighting, and when it stopped being the point's current one.
pub data Spell { sighting: Sighting, until: Moment }

pub data Lane { key id: Text, point: Point, spells: List<Spell>, broke_at: Moment? }

// A time during which a stretch was marked.
pub data Episode { bracket: Bracket, is_confirmed: Bool, start: Moment, end: Moment }

pub data Timeline {
  start: Moment,
  end: Moment,
  is_current: Bool,
  lanes: List<Lane>,
  episodes: List<Episode>,
}

export query ending(db: State, now: Now, until: Moment?, days: Days) -> Timeline by anyone {
  end = min(max(until else now, Moment.epoch()), now).round_down(1m)
  start = end - 24h * days
  var histories = List<History>(), lanes = List<Lane>()
  for listed in points.in_order(db) {
    seen = reported.history_of(db, listed.id, start - marks.memory, end)
    spells = spells_in(seen)
    lanes.push(Lane {
      id: listed.id,
      point: listed.point,
      spells: spells.filter(spell => spell.until > start),
      broke_at: first_break(spells, start),
    })

    histories.push(seen)
  }

  episodes = episodes_in(marks.replay(histories, start, end), end)
  Timeline { start, end, is_current: end == now.round_down(1m), lanes, episodes }
}

// A sighting that was corrected never stood, so it has no spell.
fn spells_in(seen: History) -> List<Spell> {
  claim every spell in result { spell.until <= spell.sighting.seen_at + 12h }

  var spells = List<Spell>()
  for i, sighting in seen.sightings {
    expiry = sighting.seen_at + silence_limit
    until = min(seen.sightings.get(i + 1)?.seen_at else expiry, expiry)
    if until > sighting.seen_at { spells.push(Spell { sighting, until }) }
  }

  spells
}

// When the ice was first seen to have let go, from `start` on.
fn first_break(spells: [Spell], start: Moment) -> Moment? {
  for i, spell in spells {
    previous = spells.get(i - 1)?.sighting.ice
    has_broken = match spell.sighting.ice {
      :solid => false
      :moving => previous is none or previous == :solid
      // With nothing to compare it to, open water may have been there for weeks.
      :gone => previous == :solid
    }

    if has_broken and spell.sighting.seen_at >= start { return spell.sighting.seen_at }
  }

  none
}

fn episodes_in(frames: [Frame], end: Moment) -> List<Episode> {
  var episodes = List<Episode>()
  for i, frame in frames {
    until = frames.get(i + 1)?.at else end
    for mark in frame.marks {
      (bracket, is_confirmed) = (mark.bracket, mark.suspicion.unconfirmed_since is none)
      ongoing = episodes.find_last_where(
        it => it.end == frame.at and it.bracket == bracket and it.is_confirmed == is_confirmed
      )
      match ongoing {
        some(index) => episodes[index].end = until
        none => episodes.push(Episode { bracket, is_confirmed, start: frame.at, end: until })
      }
    }
  }

  episodes
}
