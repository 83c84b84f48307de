// What the river is doing now, which anyone may ask.
import fields
import server/backend { Now }
import ../share/places { Point }
import ../share/sightings { Sighting }
import ./breakup/history { History }
import ./points
import ./reports
import ./state { State }

// An unknown point has no ice or water, so no screen can show an old reading as the present one.
pub type Condition = reporting(Sighting) | unknown(last_seen_at: Moment?)

pub data PointNow { key id: Text, point: Point, condition: Condition }

pub PointNow is fields.Fields

pub data Overview { as_of: Moment, points: List<PointNow> }

export query current(db: State, now: Now) -> Overview by anyone {
  // Sightings are timed to the minute, so this loses nothing, and saves sending a page each tick.
  as_of = now.round_down(1m)
  Overview {
    as_of,
    points: points.in_order(db).map(listed => PointNow {
      id: listed.id,
      point: listed.point,
      condition: condition_at(reports.history_of(db, listed.id, as_of, as_of), as_of),
    }),
  }
}

fn condition_at(history: History, at: Moment) -> Condition {
  match history.current(at) {
    some(sighting) => :reporting(sighting)
    none => :unknown(history.latest(at)?.seen_at)
  }
}
