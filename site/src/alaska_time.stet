// Every time is shown and entered in Alaska time, so that people who phone each other from
// different zones are reading the same numbers.
import locale
import time

const zone = "America/Anchorage"

pub fn day_of(at: Moment) -> time.Date { locale.local_date(at, zone) else unknown_zone() }

pub fn clock_at(at: Moment) -> time.TimeOfDay {
  time.time_of_day(at.round_down(1m) + (locale.utc_offset(at, zone) else unknown_zone()))
}

pub fn moment_at(day: time.Date, clock: time.TimeOfDay) -> Moment {
  locale.moment_at(day, clock, zone) else unknown_zone()
}

// The midnight at which this day ends.
pub fn end_of(day: time.Date) -> Moment {
  moment_at(day.plus_days(1) else day, time.TimeOfDay.from_ms_since_midnight(0))
}

// As in "May 4".
pub fn day_text(at: Moment) -> Text { locale.moment_date(at, :month_and_day, zone) }

// As in "May 4, 3:04 PM".
pub fn text(at: Moment) -> Text { "{day_text(at)}, {locale.moment_time(at, :short, zone)}" }

// As in "May 4, 3:04 PM" on every device, where `text` gives a British one "4 May, 15:04".
pub fn fixed_text(at: Moment) -> Text {
  (day, clock) = (day_of(at), clock_at(at))
  month = time.month_names[day.month - 1].first_bytes(3)
  (hour, half) = ((clock.hour + 11) % 12 + 1, if clock.hour < 12 { "AM" } else { "PM" })
  "{month} {day.day}, {hour}:{clock.minute.zero_pad(2)} {half}"
}

// For a time that may be from an earlier spring.
pub fn text_with_year(at: Moment) -> Text { locale.date_time(at, zone: zone) }

fn unknown_zone() -> never { panic("every browser knows Alaska's time zone") }
