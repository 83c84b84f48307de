// The stretches where a jam may be, the settlements near each, and the notices beneath them.
import icons { Icon }
import ../../share/wording { Side, mark_label }
import ../../src/breakup/notices { Notice }
import ../../src/overview { Overview, PointNow, Warning }
import ./alaska_time
import ./place { miles_text }

pub view Warnings(now: Overview) {
  if words_in_place_of_marks(now) is some(words) { <p class="alert no-marks">{words}</p> }
  if not now.warnings.is_empty() or not now.notices.is_empty() {
    <div class="warnings">
      for warning in now.warnings key warning.mark.bracket {
        <WarningCard warning={warning} points={now.points}/>
      }
      for notice in now.notices key notice.rising {
        <p class="alert silence-notice">{notice_text(notice, now.points)}</p>
      }
    </div>
  }
}

pub fn words_in_place_of_marks(now: Overview) -> Text? {
  // Nobody is told that the reports don't point to a jam while there's a mark or a notice.
  claim if result is some(words) {
    now.warnings.is_empty() and (now.notices.is_empty() or words.starts_with("Too few points"))
  }

  if not now.warnings.is_empty() { return none }
  if now.points.count(row => row.condition is :reporting(_)) < 2 {
    return "Too few points are reporting to tell where a jam may be."
  }

  if not now.notices.is_empty() { return none }
  "The reports don't point to a jam at the moment. One can still form anywhere, at any time."
}

pub fn notice_text(notice: Notice, points: [PointNow]) -> Text {
  silent = points[notice.rising + 1..notice.last_silent + 1].map(it => it.point.name).join(", ")
  "Water is rising at {points[notice.rising].point.name}, and there's no word from {silent}."
}

view WarningCard(warning: Warning, points: [PointNow]) {
  live upper = points[warning.mark.bracket.upper].point
  live lower = points[warning.mark.bracket.lower].point
  live length = miles_text(@lower.mile - @upper.mile)
  live is_confirmed = warning.mark.is_confirmed()

  <div class="card jam-card" class.unconfirmed={not @is_confirmed}>
    <div>
      <p class="kind"><Icon name={icons.triangle_alert}/>{mark_label(@is_confirmed)}</p>
      <h2>"Between {@upper.name} and {@lower.name}"</h2>
      <p>"Mile {miles_text(@upper.mile)} to {miles_text(@lower.mile)} · {@length} mi of river"</p>
    </div>
    <NearbySettlements warning={warning} points={points}/>
    <p class="reason muted">{reason(warning, points)}</p>
  </div>
}

view NearbySettlements(warning: Warning, points: [PointNow]) {
  live near = warning.settlements
  live names = points.map(it => Text(it.point.name))

  <dl class="settlements">
    <SettlementsOn side={:above} names={@near.above.map(i => @names[i])}/>
    if not @near.inside.is_empty() {
      <SettlementsOn side={:inside} names={@near.inside.map(i => @names[i]).join(", ")}/>
    }
    <SettlementsOn side={:below} names={@near.below.map(i => @names[i])}/>
  </dl>
}

view SettlementsOn(side: Side, names: Text?) {
  <div>
    <dt>{side.label}</dt>
    <dd class="names">{names else "No settlement listed"}</dd>
    if names is not none { <dd><small class="muted">{side.risk}</small></dd> }
  </div>
}

fn reason(warning: Warning, points: [PointNow]) -> Text {
  stretch = points[warning.mark.bracket.upper..warning.mark.bracket.lower + 1]
  silent = stretch.filter(it => it.condition is :unknown(_)).map(it => it.point.name)
  if silent.is_empty() { return evidence(warning, points) }
  "{evidence(warning, points)} The bracket takes in {silent.size.with_noun("silent point", "silent points")}: {silent.join(", ")}."
}

fn evidence(warning: Warning, points: [PointNow]) -> Text {
  suspicion = warning.mark.suspicion
  (upper, lower) = (points[suspicion.bracket.upper], points[suspicion.bracket.lower])
  match suspicion.unconfirmed_since {
    none => "Water is rising at {with_time(upper)} and falling at {with_time(lower)}."
    some(since) => "Water was last seen rising at {upper.point.name} and falling at {lower.point.name}. That has been unconfirmed since {alaska_time.text(since)}."
  }
}

fn with_time(row: PointNow) -> Text {
  :reporting(sighting) = row.condition else return row.point.name
  "{row.point.name} ({alaska_time.text(sighting.seen_at)})"
}
