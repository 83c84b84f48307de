// The first screen, which anyone may see.
import ../../src/overview
import ../../src/river
import ../../src/timeline { Days }
import ./alaska_time
import ./conditions { ConditionsTable }
import ./copy_as_text { CopyAsText }
import ./diagram_section { DiagramSection }
import ./layout { Layout }
import ./out_of_date { ShowsRiver }
import ./practice_controls { NotUpToDate, PracticeBanner }
import ./warnings { Warnings }

view RiverScreen(edit days: Days = 3, edit until: Moment? = none) at "/" in Layout {
  live name = await Server.river.name()
  live now = await Server.overview.current()
  live shown = await Server.timeline.ending(@until, @days)
  live reporting = @now.points.count(row => row.condition is :reporting(_))
  live is_practice = @now.is_practice and @shown.is_practice
  live shows_now = @now.is_practice == @is_practice
  live shows_diagram = @shown.is_practice == @is_practice and not @shown.lanes.is_empty()

  <ShowsRiver as_of={@now.as_of}/>
  <PracticeBanner is_practice={@is_practice}/>
  <header>
    <hgroup>
      <h1>{@name}</h1>
      if @shows_now {
        <p>
          "As of {alaska_time.text(@now.as_of)} Alaska time · {@reporting} of {@now.points.size.with_noun("point", "points")} reporting"
        </p>
      }
    </hgroup>
    if @shows_now and not @now.points.is_empty() {
      <CopyAsText key={@is_practice} river_name={@name} now={@now}/>
    }
  </header>
  if @now.points.is_empty() {
    <p class="empty">"A coordinator hasn't listed this river's points yet."</p>
  } else {
    if @shows_now { <Warnings now={@now}/> } else { <NotUpToDate/> }
    if @shows_diagram {
      <DiagramSection shown={@shown} now={@now.as_of} days={edit @days} until={edit @until}/>
    } else if @shows_now {
      <NotUpToDate/>
    }
    if @shows_now {
      <section>
        <h2>"Point by point, going downstream"</h2>
        <ConditionsTable now={@now}/>
      </section>
    }
  }
}
