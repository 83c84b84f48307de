// The time by the server's clock, which the page goes by since the device's may be wrong.
import ../../share/device_clock { DeviceClock }
import ../../src/river

pub data BrowserClock {}

pub BrowserClock is DeviceClock {
  fn now(self) -> Moment { Clock.now() }
}

// A time that the server gave, and when the page heard it.
pub data Heard { as_of: Moment, clock_at: Moment, timer_at: MonotonicTime }

pub fn Heard.new(as_of: Moment) -> Heard {
  Heard { as_of, clock_at: DeviceClock.now(), timer_at: Clock.monotonic() }
}

// A timer stands still while the device sleeps, and a clock can be set back, so this asks both.
pub fn Heard.time_now(self) -> Moment {
  @as_of + max(DeviceClock.now() - @clock_at, Clock.monotonic() - @timer_at)
}

var last_heard: Heard? = none

pub fn now() -> Moment {
  @last_heard?.time_now() else panic("the layout has heard the time")
}

// This is in the layout, since a screen that Back brings may have only old times.
pub view HearsTheMinute(server_time: Moment) {
  task hear {
    restart on server_time

    @last_heard = Heard(server_time)
  }
}

// A page that opens or wakes late in a minute is nearly a minute behind, until it asks this.
pub view AsksTheSecond() {
  live minute = @last_heard?.as_of.round_down(1m)

  task ask {
    restart on @minute

    exact = await Server.river.exact_time() catch _ { return }
    @last_heard = Heard(exact)
  }
}
