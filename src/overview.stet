// What the river is doing now, which anyone may ask.
import fields
import server/backend { Now }
import ../share/places { Point }
import ../share/sightings { Sighting }
import ./breakup/brackets { Settlements }
import ./breakup/history { History }
import ./breakup/marks { Mark }
import ./points
import ./reported
import ./state { State }

// An unknown point has no ice or water, so no screen can show an old reading as the present one.
pub type Condition = reporting(Sighting) | unknown(last_seen_at: Moment?)

pub data PointNow { key id: Text, point: Point, condition: Condition }

pub PointNow is fields.Fields

// Its positions are in the overview's `points`.
pub data Warning { mark: Mark, settlements: Settlements }

pub data Overview { as_of: Moment, points: List<PointNow>, warnings: List<Warning> }

export query current(db: State, now: Now) -> Overview by anyone {
  // Sightings are timed to the minute, so this loses nothing, and saves sending a page each tick.
  as_of = now.round_down(1m)
  listed = points.in_order(db)
  histories = listed.map(it => reported.history_of(db, it.id, as_of - marks.memory, as_of))
  kinds = listed.map(it => it.point.kind)
  frames = marks.replay(histories, as_of, as_of)
  Overview {
    as_of,
    points: List.filled_by(listed.size, i => PointNow {
      id: listed[i].id,
      point: listed[i].point,
      condition: condition_at(histories[i], as_of),
    }),
    warnings: frames[0].marks.map(mark => Warning {
      mark,
      settlements: brackets.settlements_near(mark.bracket, kinds),
    }),
  }
}

fn condition_at(history: History, at: Moment) -> Condition {
  match history.current(at) {
    some(sighting) => :reporting(sighting)
    none => :unknown(history.latest(at)?.seen_at)
  }
}
