// Says when the page has lost touch with the server.
import ./alaska_time

// The server moves `as_of` on every minute, so if it stands still, the page has had no news.
pub view OutOfDateAlert(as_of: Moment) {
  var is_out_of_date = false

  task watch {
    restart on as_of

    @is_out_of_date = false

    // A timer stands still while the device sleeps, and a clock can be set back, so this asks both.
    (heard_at, timer_at) = (Clock.now(), Clock.monotonic())
    while max(Clock.now() - heard_at, Clock.monotonic() - timer_at) < 5m { await sleep(5s) }
    @is_out_of_date = true
  }

  if @is_out_of_date {
    <p class="alert warning" role="alert">
      "This page has had no news since {alaska_time.text(as_of)}. The river may have changed."
    </p>
  }
}
