// The time by the server's clock, which the page goes by since the device's may be wrong.
import ../../share/device_clock { DeviceClock }
import ../../src/river

pub data BrowserClock {}

pub BrowserClock is DeviceClock {
  fn now(self) -> Moment { Clock.now() }
}

// A time that the server gave, and when the page heard it.
pub data Heard { as_of: Moment, clock_at: Moment, timer_at: MonotonicTime }

pub fn Heard.new(as_of: Moment) -> Heard {
  Heard { as_of, clock_at: DeviceClock.now(), timer_at: Clock.monotonic() }
}

// A timer stands still while the device sleeps, and a clock can be set back, so this asks both.
pub fn Heard.time_now(self) -> Moment {
  @as_of + max(DeviceClock.now() - @clock_at, Clock.monotonic() - @timer_at)
}

// The server's last minute. The layout follows that, since a screen that Back brings may have only
// old times. It's late by however far into the minute the page opened or woke.
pub var minute: Heard? = none

// The exact time, if the page has asked for it since that minute came. Only the report form does.
var second: Heard? = none

pub fn hear_minute(server_time: Moment) { (@minute, @second) = (Heard(server_time), none) }

// If this fails, the minute will do.
pub fn ask_the_second() {
  exact = await Server.river.exact_time() catch _ { return }
  @second = Heard(exact)
}

// The second wins while there is one, since it's both newer and more exact.
pub fn now() -> Moment {
  (@second else @minute else panic("the layout has heard the time")).time_now()
}
