// The diagram, with its key and the controls that choose which days it shows.
import icons { Icon }
import time
import widgets/tooltips
import ../../share/sightings { Ice, Water }
import ../../share/wording { mark_label }
import ../../src/timeline { Days, Timeline }
import ./alaska_time
import ./diagram { Diagram }
import ./out_of_date { ShowsRiver }
import ./readings { IceReading, UnknownReading, WaterReading }

const day_choices: List<Days> = [1, 3, 7, 14]

// `until` is none while the diagram follows the present.
pub view DiagramSection(shown: Timeline, now: Moment, edit days: Days, edit until: Moment?) {
  <section>
    <header>
      <hgroup>
        <h2>"The breakup, traveling down the river"</h2>
        <p class="period">
          "{alaska_time.text_with_year(shown.start)} to "
          if shown.is_current { "now" } else { {alaska_time.text(shown.end)} }
        </p>
      </hgroup>
      <div class="segmented" role="group" aria-label="Days shown">
        for choice in day_choices {
          <button aria-pressed={choice == @days} on.click={@days = choice}>
            {choice.with_noun("day", "days")}
          </button>
        }
      </div>
      <Paging shown={shown} now={now} until={edit @until}/>
    </header>
    if shown.is_current { <ShowsRiver as_of={shown.end}/> }
    <Diagram shown={shown}/>
    <Key/>
    <tooltips.Tooltips/>
  </section>
}

view Paging(shown: Timeline, now: Moment, edit until: Moment?) {
  // Coming back to about the present follows it again, or else new reports would go unseen.
  fn go_later() {
    length = shown.end - shown.start
    next = shown.end + length
    @until = if next + length / 2 >= now { none } else { next }
  }

  <div class="row paging">
    <button class="icon" aria-label="Earlier" on.click={@until = shown.start}>
      <Icon name={icons.chevron_left}/>
    </button>
    <DayPicker
      last_day={alaska_time.day_of(shown.end - 1ms)}
      on.pick={
        @until = if value >= alaska_time.day_of(now) { none } else { alaska_time.end_of(value) }
      }
    />
    <button class="icon" aria-label="Later" disabled={shown.is_current} on.click={go_later()}>
      <Icon name={icons.chevron_right}/>
    </button>
    <button disabled={@until is none} on.click={@until = none}>"Now"</button>
  </div>
}

view DayPicker(last_day: time.Date, on.pick: time.Date) {
  var typed: time.Date? = last_day
  var is_typing = false

  // A half-typed date may be after today, and following the diagram then would undo their keys.
  task follow {
    run while not @is_typing
    restart on last_day

    @typed = last_day
  }

  // The field changes at each digit of a year, so 2026 begins as the year 2.
  <input
    type="date"
    aria-label="Last day shown"
    value={edit @typed}
    on.input={@is_typing = true}
    on.blur={@is_typing = false}
    on.change={if @typed is some(day) and day.year >= 1000 { on.pick(day) }}
  />
}

view Key() {
  <div class="row key">
    <div class="row">
      <strong>"Ice"</strong>
      for ice in Ice.all { <IceReading ice={ice}/> }
      <UnknownReading/>
    </div>
    <div class="row">
      <strong>"Water"</strong>
      for water in Water.all { <WaterReading water={water}/> }
    </div>
    <div class="row">
      <span class="reading"><span class="swatch front-line"></span>"Breakup front"</span>
      <span class="reading"><span class="swatch marked"></span>{mark_label(true)}</span>
      <span class="reading">
        <span class="swatch marked unconfirmed"></span>{mark_label(false)}
      </span>
    </div>
  </div>
}
