// The first screen, which anyone may see.
import ../../src/overview { Overview }
import ../../src/river
import ../../src/timeline { Days }
import ./alaska_time
import ./conditions { ConditionsTable }
import ./copy_as_text { CopyAsText }
import ./diagram_section { DiagramSection }
import ./layout { Layout }
import ./out_of_date { ShowsRiver }
import ./practice_controls { NotUpToDate, PracticeBanner }
import ./warnings { Warnings }
import ./which_river { River, RiverReply }

view RiverScreen(edit days: Days = 3, edit until: Moment? = none) at "/" in Layout {
  live name = await Server.river.name()
  live present = await Server.overview.current()
  live past = await Server.timeline.ending(@until, @days)
  live river = River.of_screen([@present.river(), @past.river()])
  live now = @river.keep(@present)
  live shown = @river.keep(@past)

  <ShowsRiver as_of={@present.as_of}/>
  <PracticeBanner river={@river}/>
  <Heading name={@name} now={@now}/>
  if @present.points.is_empty() {
    <p class="empty">"A coordinator hasn't listed this river's points yet."</p>
  } else {
    if @now is some(now) { <Warnings now={now}/> } else { <NotUpToDate/> }
    if @shown is some(shown) and not shown.lanes.is_empty() {
      <DiagramSection shown={shown} now={@present.as_of} days={edit @days} until={edit @until}/>
    } else if @now is not none {
      <NotUpToDate/>
    }
    if @now is some(now) {
      <section>
        <h2>"Point by point, going downstream"</h2>
        <ConditionsTable now={now}/>
      </section>
    }
  }
}

view Heading(name: Text, now: Overview?) {
  <header>
    <hgroup>
      <h1>{name}</h1>
      if now is some(shown) {
        reporting = shown.points.count(row => row.condition is :reporting(_))
        <p>
          "As of {alaska_time.text(shown.as_of)} Alaska time · {reporting} of {shown.points.size.with_noun("point", "points")} reporting"
        </p>
      }
    </hgroup>
    if now is some(shown) and not shown.points.is_empty() {
      <CopyAsText key={shown.is_practice} river_name={name} now={shown}/>
    }
  </header>
}
