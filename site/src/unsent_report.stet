// The report that's in the form, and the rules that save it once, at the time that it was seen:
// - The server times a report that's sent as "just now". The form notes the time of that try too,
//   since if it fails, the next may be hours away.
// - Every try at one sighting has the same key, by which the server knows a repeat.
// - "I saw it just now" begins a new sighting, and one press sends that.
import calls { CallError }
import editing { Draft }
import page
import time
import ../../share/sightings { Ice, Note, Water }
import ../../src/reports { NewReport, SightingKey }
import ./alaska_time

// A phone stores this by its parts' names and types, so changing one loses that part of the reports
// that are waiting on phones. That's why `earlier` keeps a name that tells only half of its use.
pub data UnsentReport {
  point_id: Text,
  ice: Ice,
  water: Water,

  // What the fields for the day and the time have, or none while the report is for "just now". The
  // observer gave it, or else it's the time of the first try.
  earlier: AlaskaTime? = none,

  // The moment that the form last put in those fields. They can't hold it themselves, since they
  // have no seconds, and read the same twice in the hour that repeats as daylight time ends.
  filled_in_ms: Int? = none,

  note: Note = "",
  id: Text? = none,  // The sighting has this from its first try on.
}

pub data AlaskaTime { day: time.Date, clock: time.TimeOfDay }

fn AlaskaTime.new(at: Moment) -> AlaskaTime {
  AlaskaTime { day: alaska_time.day_of(at), clock: alaska_time.clock_at(at) }
}

pub fn fill_in_time(edit draft: Draft<UnsentReport>, at: Moment) {
  draft.earlier.set(AlaskaTime(at))
  draft.filled_in_ms.set(at.ms())
}

// The moment that the form filled in, unless another has been typed over it. None is "just now".
fn UnsentReport.seen_at(self) -> Moment? {
  shown = try @earlier
  if @filled_in_ms is some(ms)
      and Moment.checked_from_ms(ms) is some(filled_in)
      and AlaskaTime(filled_in) == shown {
    return filled_in
  }

  alaska_time.moment_at(shown.day, shown.clock)
}

pub fn begin_new_sighting(edit draft: Draft<UnsentReport>) {
  draft.earlier.set(none)
  draft.id.set(none)
}

// The time that a "just now" try has noted is for the next try, so it only counts once that fails.
pub fn is_for_just_now(draft: Draft<UnsentReport>) -> Bool {
  not draft.earlier.is_on() or Server.reports.send.pending.any(it => it.args.report.seen_at is none)
}

// One try at sending a report.
pub type Attempt { report: NewReport, key: SightingKey, is_new_sighting: Bool }

// Notes the sighting's time and id in the draft, so that any later try has the same ones.
pub fn begin_attempt(
  edit draft: Draft<UnsentReport>,
  unsent: UnsentReport,
  now: Moment,
) -> Attempt {
  UnsentReport { point_id, ice, water, note, .. } = unsent
  report = NewReport { point_id, ice, water, seen_at: unsent.seen_at(), note }
  (id, seen_at) = (unsent.id else page.uuid(), report.seen_at else now)
  is_just_now = report.seen_at is none
  if is_just_now { fill_in_time(edit draft, seen_at) }
  draft.id.set(id)
  Attempt { report, key: key_for(id, seen_at), is_new_sighting: is_just_now and unsent.id is none }
}

// Another time makes another report. The server compares the rest of what's sent for itself.
fn key_for(id: Str, seen_at: Moment) -> SightingKey { "{id} {seen_at.ms()}" }

pub type Outcome = sent | needs_another_press

// After any try that may have been saved, Stet stops one press to say so. That says nothing about
// a new sighting, so the observer isn't told of it then. They're shown any other failure.
pub fn Attempt.send(self) -> Outcome {
  _ = await Server.reports.send(@report, @key) catch e {
    if @is_new_sighting and is_stopped_press(e) { return :needs_another_press }
    fail e
  }

  :sent
}

// The server never saw a stopped press, so its refusal has no status.
fn is_stopped_press(e: CallError) -> Bool { e.kind is :invalid and e.status is none }
