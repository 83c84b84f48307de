// The observer's form, which is made for a phone on a riverbank.
import browser
import drafts
import editing { Draft }
import page
import time
import widgets/toasts
import ../../share/places { ShownPoint }
import ../../share/sightings { Ice, Note, Water }
import ../../src/reports { NewReport }
import ./alaska_time
import ./layout { Field }
import ./readings { IceReading, WaterReading }
import ./server_clock { AsksTheSecond }

// A draft from an earlier release is only put back if its parts have the same types.
data Entry {
  point_id: Text,
  ice: Ice,
  water: Water,
  earlier: AlaskaTime?,  // It's none for a sighting that was made just now.
  note: Note = "",
  id: Text? = none,  // It's none until the sighting's first try.

  // The moment that the form put in `earlier`, which alone can't say which that was in the hour
  // that repeats as daylight time ends.
  filled_in_ms: Int? = none,
}

fn Entry.seen_at(self) -> Moment? {
  shown = try @earlier
  if @filled_in_ms is some(ms)
      and Moment.checked_from_ms(ms) is some(at)
      and AlaskaTime(at) == shown {
    return at
  }

  alaska_time.moment_at(shown.day, shown.clock)
}

data AlaskaTime { day: time.Date, clock: time.TimeOfDay }

fn AlaskaTime.new(at: Moment) -> AlaskaTime {
  AlaskaTime { day: alaska_time.day_of(at), clock: alaska_time.clock_at(at) }
}

fn fill_in_time(edit draft: Draft<Entry>, at: Moment) {
  draft.earlier.set(AlaskaTime(at))
  draft.filled_in_ms.set(at.ms())
}

pub view ReportForm(points: [ShownPoint]) {
  // A preset is ignored once they've begun, so a change of assignment can't move their report.
  var draft = Draft<Entry>.blank().preset((edit entry) => {
    if points is [only] { entry.point_id.set(only.id) }
  })

  var was_stopped = false

  // Returns whether it was sent.
  fn send(entry: Entry) -> Bool {
    Entry { point_id, ice, water, note, .. } = entry
    report = NewReport { point_id, ice, water, seen_at: entry.seen_at(), note }
    (id, seen_at) = (entry.id else page.uuid(), report.seen_at else server_clock.now())

    // If this try fails, the next may be hours away, and by then "just now" would be wrong.
    if entry.earlier is none { fill_in_time(edit @draft, seen_at) }
    @draft.id.set(id)
    _ = await Server.reports.send(report, "{id} {seen_at.ms()}") catch e {
      // Stet stops one press after any try that may have been saved, with a refusal that has no
      // status. That says nothing about a sighting which has only just been made.
      is_new = entry.id is none and entry.earlier is none
      if not (is_new and e.kind is :invalid and e.status is none) { fail e }
      @was_stopped = true
      return false
    }

    toasts.show("Sent: ice {ice.name}, water {water.name}.")
    true
  }

  task press_again {
    run while @was_stopped

    await sleep(0s)  // The form takes no press until its handler has ended.
    await document.element("form#report").request_submit()
    @was_stopped = false
  }

  <AsksTheSecond/>
  <form id="report" edits={edit @draft} key={1} on.submit={if await send(form) { form.reset() }}>
    <drafts.Autosave name="report"/>
    // Each input is written out, since one that's tied through `...input` isn't checked at first.
    <Question label="Where">
      for listed in points {
        <label class="choice">
          <input
            type="radio"
            name="point_id"
            value={listed.id}
            checked={edit @draft.point_id}
            required
          />
          {listed.point.name}
        </label>
      }
    </Question>
    <Question label="The ice is">
      for ice in Ice.all {
        <label class="choice">
          <input
            type="radio"
            name="ice"
            value={ice.name}
            checked={edit @draft.ice}
            aria-label={ice.label}
            required
          />
          <IceReading ice={ice}/><small>{ice.hint}</small>
        </label>
      }
    </Question>
    <Question label="The water is">
      for water in Water.all {
        <label class="choice">
          <input
            type="radio"
            name="water"
            value={water.name}
            checked={edit @draft.water}
            aria-label={water.label}
            required
          />
          <WaterReading water={water}/><small>{water.hint}</small>
        </label>
      }
    </Question>
    <WhenSeen draft={edit @draft}/>
    <label>
      "Note"
      <textarea value={edit @draft.note} rows="2" aria-label="Note"></textarea>
      <small>"Optional. Anyone can read it."</small>
    </label>
    <button class="primary send">"Send report"</button>
  </form>
}

view Question(label: Str, children: view()) {
  <fieldset class="question">
    <legend>{label}</legend>
    <div class="choices">children()</div>
  </fieldset>
}

view WhenSeen(edit draft: Draft<Entry>) {
  // The time that `send` notes is for another try, so it isn't shown until the first has failed.
  live is_sending_just_now = Server.reports.send.pending.any(it => it.args.report.seen_at is none)

  fn begin_new_sighting() {
    @draft.earlier.set(none)
    @draft.id.set(none)
  }

  if @draft.earlier.is_on() and not @is_sending_just_now {
    <div class="choices">
      <Field label="Day seen" type="date" value={edit @draft.earlier.day} required/>
      <Field label="Alaska time" type="time" value={edit @draft.earlier.clock} required/>
    </div>
    <p>
      <button type="button" class="link" on.click={begin_new_sighting()}>
        "I saw it just now"
      </button>
    </p>
  } else {
    <p>
      <strong>"Seen just now. "</strong>
      <button type="button" class="link" on.click={fill_in_time(edit @draft, server_clock.now())}>
        "I saw it earlier"
      </button>
    </p>
  }
}
