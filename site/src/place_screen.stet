// The river as it looks from one point, for the people who live there to bookmark.
import extra/data_table { Query }
import ../../share/places { Mile }
import ../../share/wording { mark_label }
import ../../src/follows
import ../../src/overview { Overview, PointNow, Warning }
import ../../src/reports
import ./conditions { LastSeen, Readings }
import ./follow_controls { FollowControl }
import ./layout { Layout }
import ./out_of_date { ShowsRiver }
import ./place { miles_text }
import ./practice_controls { PracticeBanner }
import ./report_log { ReportLog }
import ./warnings { Warnings }
import ./which_river { RiverReply }

view PlaceScreen(id: Text, edit page: Int = 1, edit page_size: Int = 25) at "/at/{id}" in Layout {
  live now = await Server.overview.current()
  live log = await Server.reports.log(id, Query { page: @page, page_size: @page_size })
  live followed = await Server.follows.mine()

  // A point's id is never used again, so whatever else is shown of it is from the same river.
  <PracticeBanner river={@now.river()}/>
  if @now.points.first_where(it => it.id == id) is some(here) {
    <ShowsRiver as_of={@now.as_of}/>
    <title>{here.point.name}</title>
    <header>
      <hgroup>
        <h1>{here.point.name}</h1>
        <p>"{here.point.kind.label} at mile {miles_text(here.point.mile)}"</p>
      </hgroup>
      if here.point.kind is :settlement {
        <FollowControl point_id={id} followed={@followed?.points}/>
      }
    </header>
    <Summary here={here} now={@now}/>
    <Warnings now={@now}/>
    <section>
      <h2>"Reports from here, in Alaska time"</h2>
      <ReportLog
        log={@log}
        shows_point={false}
        on.query={(@page, @page_size) = (value.page, value.page_size)}
      />
    </section>
  } else {
    <h1>"That point isn't on the river's list."</h1>
    <a href="/">"Go to the river"</a>
  }
}

view Summary(here: PointNow, now: Overview) {
  <dl class="stats summary">
    <div>
      <dt>"Ice and water"</dt>
      <dd><Readings condition={here.condition}/></dd>
      <dd><LastSeen condition={here.condition} as_of={now.as_of}/></dd>
    </div>
    for warning in now.warnings key warning.mark.bracket {
      <div>
        <dt>{mark_label(warning.mark.is_confirmed())}</dt>
        <dd>{distance_to(warning, now.points, here.point.mile)}</dd>
      </div>
    }
  </dl>
}

// The jam could be anywhere in its bracket, so this measures to the nearer end.
fn distance_to(warning: Warning, points: [PointNow], here: Mile) -> Text {
  top = points[warning.mark.bracket.upper].point.mile
  bottom = points[warning.mark.bracket.lower].point.mile
  if here < top { return "From {miles_text(top - here)} mi downstream" }
  if here > bottom { return "From {miles_text(here - bottom)} mi upstream" }
  if here == top {
    "Just downstream"
  } else if here == bottom {
    "Just upstream"
  } else {
    "On either side"
  }
}
