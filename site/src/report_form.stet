// The observer's form, which is made for a phone on a riverbank. unsent_report.stet has its rules.
import browser
import drafts
import editing { Draft }
import widgets/toasts
import ../../share/places { ListedPoint }
import ../../share/sightings { Ice, Water }
import ./layout { Field }
import ./readings { IceReading, WaterReading }
import ./server_clock
import ./unsent_report {
  UnsentReport, begin_attempt, begin_new_sighting, fill_in_time, is_for_just_now,
}

pub view ReportForm(points: [ListedPoint]) {
  // A preset is ignored once they've begun, so a change of assignment can't move their report.
  var draft = Draft<UnsentReport>.blank().preset((edit unsent) => {
    if points is [only] { unsent.point_id.set(only.id) }
  })

  // The minute alone could time a report nearly a minute early.
  task keep_the_exact_time {
    restart on server_clock.minute

    await server_clock.ask_the_second()
  }

  action press_again() {
    skip if running

    await sleep(0s)  // The form takes no press until its handler has ended.
    await document.element("form#report").request_submit()
  }

  // Returns whether it was sent.
  fn send(unsent: UnsentReport) -> Bool {
    attempt = begin_attempt(edit @draft, unsent, server_clock.now())
    outcome = await attempt.send()
    match outcome {
      :sent => toasts.show("Sent: ice {unsent.ice.name}, water {unsent.water.name}.")
      :needs_another_press => press_again()
    }

    outcome is :sent
  }

  <form id="report" edits={edit @draft} key={1} on.submit={if await send(form) { form.reset() }}>
    <drafts.Autosave name="report"/>
    // Each input is written out, since one that's tied through `...input` isn't checked at first.
    <Question label="Where">
      for listed in points {
        <label class="choice">
          <input
            type="radio"
            name="point_id"
            value={listed.id}
            checked={edit @draft.point_id}
            required
          />
          {listed.point.name}
        </label>
      }
    </Question>
    <Question label="The ice is">
      for ice in Ice.all {
        <label class="choice">
          <input
            type="radio"
            name="ice"
            value={ice.name}
            checked={edit @draft.ice}
            aria-label={ice.label}
            required
          />
          <IceReading ice={ice}/><small>{ice.hint}</small>
        </label>
      }
    </Question>
    <Question label="The water is">
      for water in Water.all {
        <label class="choice">
          <input
            type="radio"
            name="water"
            value={water.name}
            checked={edit @draft.water}
            aria-label={water.label}
            required
          />
          <WaterReading water={water}/><small>{water.hint}</small>
        </label>
      }
    </Question>
    <WhenSeen draft={edit @draft}/>
    <label>
      "Note"
      <textarea value={edit @draft.note} rows="2" aria-label="Note"></textarea>
      <small>"Optional. Anyone can read it."</small>
    </label>
    <button class="primary send">"Send report"</button>
  </form>
}

view Question(label: Str, children: view()) {
  <fieldset class="question">
    <legend>{label}</legend>
    <div class="choices">children()</div>
  </fieldset>
}

view WhenSeen(edit draft: Draft<UnsentReport>) {
  if is_for_just_now(@draft) {
    <p>
      <strong>"Seen just now. "</strong>
      <button type="button" class="link" on.click={fill_in_time(edit @draft, server_clock.now())}>
        "I saw it earlier"
      </button>
    </p>
  } else {
    <div class="choices">
      <Field label="Day seen" type="date" value={edit @draft.earlier.day} required/>
      <Field label="Alaska time" type="time" value={edit @draft.earlier.clock} required/>
    </div>
    <p>
      <button type="button" class="link" on.click={begin_new_sighting(edit @draft)}>
        "I saw it just now"
      </button>
    </p>
  }
}
