// The drawing of distance against time. The river runs down the page, and time runs across it.
import ../../share/sightings { Sighting }
import ../../share/wording { mark_label }
import ../../src/timeline { Episode, Lane, Timeline }
import ./alaska_time
import ./diagram_scale { TimeScale, lane_heights, top_margin }
import ./place { miles_text }
import ./readings { WaterMark }

pub view Diagram(shown: Timeline) {
  live scale = TimeScale { start: shown.start, end: shown.end }
  live heights = lane_heights(shown.lanes.map(lane => lane.point.mile))
  live height = (@heights.last() else top_margin) + 20.0

  <div class="diagram" class.dense={shown.end - shown.start > 72h}>
    <ol class="axis" aria-label="Points and their miles">
      for i, lane in shown.lanes {
        <li style.top="{@heights[i]}px" class={lane.point.kind.name}>
          <a class="name" href="/at/{lane.id}">{lane.point.name}</a>
          " "
          <small class="muted">{miles_text(lane.point.mile)}</small>
        </li>
      }
    </ol>
    <svg
      width="100%"
      height={@height}
      style.height="{@height}px"
      role="img"
      aria-label="Ice and water at each point over time. The log has the same reports as a table."
    >
      <Days scale={@scale}/>
      for i, episode in shown.episodes key i {
        <EpisodeBand episode={episode} lanes={shown.lanes} scale={@scale} heights={@heights}/>
      }
      for i, lane in shown.lanes { <IceLane lane={lane} scale={@scale} y={@heights[i]}/> }
      <Front lanes={shown.lanes} scale={@scale} heights={@heights}/>
      for i, lane in shown.lanes {
        <WaterLane lane={lane} scale={@scale} y={@heights[i]}/>
      }
    </svg>
  </div>
}

view Days(scale: TimeScale) {
  live days = alaska_time.day_of(scale.start).through(alaska_time.day_of(scale.end))
  live midnights = @days.map(day => alaska_time.end_of(day)).filter(at => at < scale.end)
  live edges = [scale.start] + @midnights + [scale.end]

  // A phone only has room for about four dates.
  live phone_step = @days.size.ceil_div(4)

  for i in 1..@edges.size {
    (left, right) = (scale.percent(@edges[i - 1]), scale.percent(@edges[i]))
    <rect class="day" class.shaded={i % 2 == 0} x="{left}%" width="{right - left}%" height="100%"/>
    if right - left >= 50.0 / F64(@days.size) {
      <text class="date" class.wide-only={i % @phone_step != 0} x="{(left + right) / 2.0}%" y="18">
        {alaska_time.day_text(@edges[i - 1])}
      </text>
    }
  }
}

view EpisodeBand(episode: Episode, lanes: [Lane], scale: TimeScale, heights: [F64]) {
  live upper = episode.bracket.upper
  live lower = episode.bracket.lower

  // One that has only just begun is still wide enough to see.
  live width = max(scale.percent(episode.end) - scale.percent(episode.start), 0.75)

  <rect
    class="episode"
    class.unconfirmed={not episode.is_confirmed}
    x="{scale.percent(episode.end) - @width}%"
    width="{@width}%"
    y={heights[@upper]}
    height={heights[@lower] - heights[@upper]}
    data-tip="{mark_label(episode.is_confirmed)} between {lanes[@upper].point.name} and {lanes[@lower].point.name}"
  />
}

// The dotted line shows wherever no sighting covers it, which is while the point was unknown.
view IceLane(lane: Lane, scale: TimeScale, y: F64) {
  <line class="silence" x1="0" x2="100%" y1={y} y2={y}/>
  for spell in lane.spells key spell.sighting.seen_at {
    left = scale.percent(spell.sighting.seen_at)
    <rect
      class="spell ice-{spell.sighting.ice.name}"
      x="{left}%"
      width="{scale.percent(spell.until) - left}%"
      y={y - 6.0}
      height="12"
      data-tip={describe(lane, spell.sighting)}
    />
  }
}

view WaterLane(lane: Lane, scale: TimeScale, y: F64) {
  for spell in lane.spells key spell.sighting.seen_at {
    sighting = spell.sighting
    if sighting.seen_at >= scale.start {
      <svg class="sighting" x="{scale.percent(sighting.seen_at)}%" y={y}>
        <g data-tip={describe(lane, sighting)}><WaterMark water={sighting.water}/></g>
      </svg>
    }
  }
}

// Joins up the times at which the ice let go.
view Front(lanes: [Lane], scale: TimeScale, heights: [F64]) {
  live corners = front_corners(lanes, scale, heights)

  for i in 1..@corners.size {
    ((x1, y1), (x2, y2)) = (@corners[i - 1], @corners[i])
    <line class="front" x1="{x1}%" y1={y1} x2="{x2}%" y2={y2}/>
  }
}

fn front_corners(lanes: [Lane], scale: TimeScale, heights: [F64]) -> List<(F64, F64)> {
  var corners = List<(F64, F64)>()
  for i, lane in lanes {
    if lane.broke_at is some(at) { corners.push((scale.percent(at), heights[i])) }
  }

  corners
}

fn describe(lane: Lane, sighting: Sighting) -> Text {
  when = alaska_time.text(sighting.seen_at)
  "{lane.point.name}, {when}: ice {sighting.ice.name}, water {sighting.water.name}"
}
