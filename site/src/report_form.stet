// The observer's form, which is made for a phone on a riverbank.
import calls
import time
import widgets/toasts
import ../../share/places { ListedPoint }
import ../../share/sightings { Ice, Note, Water }
import ../../src/reports { NewReport }
import ./alaska_time
import ./layout { Field }
import ./readings { IceReading, WaterReading }

pub view ReportForm(points: [ListedPoint]) {
  // What the fields for an earlier sighting start with. They're hidden while this is none.
  var suggested_time: Moment? = none

  fn send(
    point_id: Text,
    ice: Ice,
    water: Water,
    day: time.Date?,
    clock: time.TimeOfDay?,
    note: Note,
  ) {
    pressed_at = Clock.now()
    seen_at = if day is some(date) and clock is some(of_day) {
      some(alaska_time.moment_at(date, of_day))
    } else {
      none
    }

    _ = await Server.reports.send(NewReport { point_id, ice, water, seen_at, note }) catch error {
      // The signal may not be back for hours, and by then "just now" would be wrong.
      if error.kind is :unreachable and seen_at is none { @suggested_time = pressed_at }
      fail error
    }

    toasts.show("Sent: ice {ice.name}, water {water.name}.")
  }

  <form
    key={1}
    on.submit={
      // allow(unchecked-edit): This only adds a report, and its fields only suggest a time.
      await send(form)
      form.reset()
      @suggested_time = none
    }
  >
    <Question name="point_id" label="Where">
      for listed in points {
        <Choice name="point_id" value={listed.id} checked={points.size == 1}>
          {listed.point.name}
        </Choice>
      }
    </Question>
    <Question name="ice" label="The ice is">
      for ice in Ice.all {
        <Choice name="ice" value={ice.name} aria-label={ice.label}>
          <IceReading ice={ice}/><small>{ice.hint}</small>
        </Choice>
      }
    </Question>
    <Question name="water" label="The water is">
      for water in Water.all {
        <Choice name="water" value={water.name} aria-label={water.label}>
          <WaterReading water={water}/><small>{water.hint}</small>
        </Choice>
      }
    </Question>
    <WhenSeen suggested_time={edit @suggested_time}/>
    <label>
      "Note"
      <textarea name="note" rows="2" aria-label="Note"></textarea>
      <small>"Optional. Anyone can read it."</small>
    </label>
    <button class="primary send">"Send report"</button>
  </form>
}

view Question(name: HtmlName, label: Str, children: view()) {
  <fieldset name={name} class="question">
    <legend>{label}</legend>
    <div class="choices">children()</div>
  </fieldset>
}

view Choice(children: view(), ...input) {
  <label class="choice"><input type="radio" required .../>children()</label>
}

view WhenSeen(edit suggested_time: Moment?) {
  if @suggested_time is some(at) {
    <div class="choices">
      <Field label="Day seen" name="day" type="date" value={alaska_time.day_of(at)} required/>
      <Field
        label="Alaska time"
        name="clock"
        type="time"
        value={alaska_time.clock_at(at)}
        required
      />
    </div>
    <p>
      <button type="button" class="link" on.click={@suggested_time = none}>
        "I saw it just now"
      </button>
    </p>
  } else {
    <p>
      <strong>"Seen just now. "</strong>
      <button type="button" class="link" on.click={@suggested_time = Clock.now()}>
        "I saw it earlier"
      </button>
    </p>
  }
}
