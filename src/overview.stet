// What the river is doing now, which anyone may ask.
import fields
import server/backend { Now }
import ../share/jam_marks { Mark }
import ../share/places { ListedPoint, Point }
import ../share/sightings { Sighting, Water }
import ./breakup/brackets { Settlements }
import ./breakup/history { History }
import ./breakup/mark_rules { are_marks_at, are_right_at }
import ./breakup/marks
import ./breakup/notices { Notice, are_notices_for, notices_for }
import ./points
import ./reported { is_history_of, is_reported }
import ./state { State }

// An unknown point has no ice or water, so no screen can show an old reading as the present one.
pub type Condition = reporting(Sighting) | unknown(last_seen_at: Moment?)

pub data PointNow { key id: Text, point: Point, condition: Condition }

pub PointNow is fields.Fields

// A present mark, with the settlements that it names.
pub data Warning { mark: Mark, settlements: Settlements }

// The positions in a warning or a notice are in `points`. `is_practice` comes with the reports that
// it's about, since a page's other queries can be older or newer than this one.
pub data Overview {
  as_of: Moment,
  is_practice: Bool,
  points: List<PointNow>,
  warnings: List<Warning>,
  notices: List<Notice>,
}

export query current(db: State, now: Now) -> Overview by anyone {
  claim succeeds and 0s <= now - result.as_of < 1m
  claim if succeeds { result.is_practice == db.is_practice }
  claim if succeeds { has_each_point_as_reported(db, result) }
  claim if succeeds {
    any histories: List<History> { has_warnings_from(db, histories, result) }
  }

  claim if succeeds { names_the_nearest_settlements(result) }
  claim if succeeds {
    are_notices_for(waters_shown(result), result.warnings.map(it => it.mark), result.notices)
  }

  claim if succeeds { never_passes_off_silence(result) }

  // Sightings are timed to the minute, so this loses nothing, and saves sending a page each tick.
  as_of = now.round_down(1m)
  listed = points.in_order(db)
  histories = listed.map(it => reported.history_of(db, it.id, as_of - marks.memory, as_of))
  kinds = listed.map(it => it.point.kind)
  frames = marks.replay(histories, as_of, as_of)
  present = frames[frames.size - 1]
  shown = Overview {
    as_of,
    is_practice: db.is_practice,
    points: List.filled_by(listed.size, i => PointNow {
      id: listed[i].id,
      point: listed[i].point,
      condition: condition_at(histories[i], as_of),
    }),
    warnings: present.marks.map(mark => Warning {
      mark,
      settlements: brackets.settlements_near(mark.bracket, kinds),
    }),
    notices: notices_for(histories.map(it => it.current(as_of)?.water), present.marks),
  }

  prove shown.warnings.map(it => it.mark) == present.marks
  prove has_warnings_from(db, histories, shown)
  shown
}

// What a visitor would be sent at this time, for the server's own use.
pub fn shown_at(db: State, time: Moment) -> Overview {
  now = Now.of(time) else panic("the clock is within 9,000 years of 1970")
  current(db, now) catch _ { panic("it's proved to succeed") }
}

fn condition_at(history: History, at: Moment) -> Condition {
  match history.current(at) {
    some(sighting) => :reporting(sighting)
    none => :unknown(history.latest(at)?.seen_at)
  }
}

spec fn Condition.sighting(self) -> Sighting? {
  if self is :reporting(sighting) { sighting } else { none }
}

spec fn has_each_point_as_reported(db: State, shown: Overview) -> Bool {
  points.is_whole_river(db, shown.points.map(it => ListedPoint { id: it.id, point: it.point }))
    and every it in shown.points { is_reported(db, it.id, shown.as_of, it.condition.sighting()) }
}

// The histories are what the saved reports say of the last fourteen days, and the warnings are just
// the marks that the rules give for those.
spec fn has_warnings_from(db: State, histories: [History], shown: Overview) -> Bool {
  histories.size == shown.points.size
    and (every i, it in shown.points {
      is_history_of(db, it.id, shown.as_of - 24h * 14, shown.as_of, histories[i])
    })
    and are_marks_at(histories, shown.as_of, shown.warnings.map(it => it.mark))
}

spec fn waters_shown(shown: Overview) -> [Water?] {
  shown.points.map(it => it.condition.sighting()?.water)
}

// Rising water with an unknown point just below always has a mark or a notice.
spec fn never_passes_off_silence(shown: Overview) -> Bool {
  every below in 1..shown.points.size {
    if shown.points[below - 1].condition.sighting()?.water == :rising
        and shown.points[below].condition is :unknown(_) {
      (any it in shown.warnings { it.mark.bracket.upper < below <= it.mark.bracket.lower })
        or any it in shown.notices { it.rising == below - 1 }
    }
  }
}

spec fn names_the_nearest_settlements(shown: Overview) -> Bool {
  kinds = shown.points.map(it => it.point.kind)
  every it in shown.warnings {
    it.mark.bracket.lower < kinds.size
      and it.settlements == brackets.settlements_near(it.mark.bracket, kinds)
  }
}
