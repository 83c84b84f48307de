// The observer's form, which is made for a phone on a riverbank.
import drafts
import editing { Draft }
import page
import time
import widgets/toasts
import ../../share/places { ShownPoint }
import ../../share/sightings { Ice, Note, Water }
import ../../src/reports { NewReport }
import ./alaska_time
import ./layout { Field }
import ./readings { IceReading, WaterReading }
import ./server_clock { AsksTheSecond }

// `earlier` is none for a sighting that was made just now, and `id` is none until the first try.
data Entry {
  point_id: Text,
  ice: Ice,
  water: Water,
  earlier: AlaskaTime?,
  note: Note = "",
  id: Text? = none,
}

// `filled_in_ms` is the moment that the form put in the fields. They alone can't say which that was
// in the hour that repeats as daylight time ends.
data AlaskaTime { day: time.Date, clock: time.TimeOfDay, filled_in_ms: Int? = none }

fn AlaskaTime.new(at: Moment) -> AlaskaTime {
  AlaskaTime { day: alaska_time.day_of(at), clock: alaska_time.clock_at(at), filled_in_ms: at.ms() }
}

fn AlaskaTime.moment(self) -> Moment {
  if @filled_in_ms is some(ms)
      and Moment.checked_from_ms(ms) is some(at)
      and self == AlaskaTime(at) {
    return at
  }

  alaska_time.moment_at(@day, @clock)
}

pub view ReportForm(points: [ShownPoint]) {
  // A preset is ignored once they've begun, so a change of assignment can't move their report.
  var draft = Draft<Entry>.blank().preset((edit entry) => {
    if points is [only] { entry.point_id.set(only.id) }
  })

  var form_number = 1

  fn send(entry: Entry) {
    Entry { point_id, ice, water, earlier, note, .. } = entry
    (id, when) = (entry.id else page.uuid(), earlier else AlaskaTime(server_clock.now()))

    // If this try fails, the next may be hours away, and by then "just now" would be wrong.
    if earlier is none { @draft.earlier.set(when) }
    @draft.id.set(id)
    report = NewReport { point_id, ice, water, seen_at: earlier.map(it => it.moment()), note }
    _ = await Server.reports.send(report, "{id} {when.moment().ms()}")
    toasts.show("Sent: ice {ice.name}, water {water.name}.")
  }

  // Stet stops a form's next press if its last may have been saved, so a new sighting needs a new
  // form. The form's own key stays, since a draft is only put back under the key that it had.
  action begin_new_sighting(entered: Draft<Entry>) {
    skip if running

    @form_number += 1
    await next_draw()
    @draft = entered
    @draft.earlier.set(none)
    @draft.id.set(none)
  }

  <AsksTheSecond/>
  <div key={@form_number}>
    <form
      edits={edit @draft}
      key={1}
      on.submit={
        await send(form)
        form.reset()
      }
    >
      <drafts.Autosave name="report"/>
      // Each input is written out, since one that's tied through `...input` isn't checked at first.
      <Question label="Where">
        for listed in points {
          <label class="choice">
            <input
              type="radio"
              name="point_id"
              value={listed.id}
              checked={edit @draft.point_id}
              required
            />
            {listed.point.name}
          </label>
        }
      </Question>
      <Question label="The ice is">
        for ice in Ice.all {
          <label class="choice">
            <input
              type="radio"
              name="ice"
              value={ice.name}
              checked={edit @draft.ice}
              aria-label={ice.label}
              required
            />
            <IceReading ice={ice}/><small>{ice.hint}</small>
          </label>
        }
      </Question>
      <Question label="The water is">
        for water in Water.all {
          <label class="choice">
            <input
              type="radio"
              name="water"
              value={water.name}
              checked={edit @draft.water}
              aria-label={water.label}
              required
            />
            <WaterReading water={water}/><small>{water.hint}</small>
          </label>
        }
      </Question>
      <WhenSeen earlier={edit @draft.earlier}>
        <button
          type="button"
          class="link"
          on.click={
            entered = copy @draft
            form.reset()
            begin_new_sighting(entered)
          }
        >
          "I saw it just now"
        </button>
      </WhenSeen>
      <label>
        "Note"
        <textarea value={edit @draft.note} rows="2" aria-label="Note"></textarea>
        <small>"Optional. Anyone can read it."</small>
      </label>
      <button class="primary send">"Send report"</button>
    </form>
  </div>
}

view Question(label: Str, children: view()) {
  <fieldset class="question">
    <legend>{label}</legend>
    <div class="choices">children()</div>
  </fieldset>
}

// `children` is the way back to "just now".
view WhenSeen(edit earlier: Draft<AlaskaTime?>, children: view()) {
  // The time that `send` notes is for another try, so it isn't shown until the first has failed.
  live is_sending_just_now = Server.reports.send.pending.any(it => it.args.report.seen_at is none)

  if @earlier.is_on() and not @is_sending_just_now {
    <div class="choices">
      <Field label="Day seen" type="date" value={edit @earlier.day} required/>
      <Field label="Alaska time" type="time" value={edit @earlier.clock} required/>
    </div>
    <p>children()</p>
  } else {
    <p>
      <strong>"Seen just now. "</strong>
      <button type="button" class="link" on.click={@earlier.set(AlaskaTime(server_clock.now()))}>
        "I saw it earlier"
      </button>
    </p>
  }
}
