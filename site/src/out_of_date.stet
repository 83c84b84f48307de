// Says when what's on the screen is five minutes old.
import runs { on_exit }
import ./alaska_time
import ./server_clock { Heard }

// The `as_of` of each `ShowsRiver` that's drawn.
var shown_times: List<Moment> = []

// Draw this with anything that shows the river's present state, so that the alert goes by its age.
// One query can fail while the rest get through.
pub view ShowsRiver(as_of: Moment) {
  task register {
    restart on as_of

    shown = as_of
    @shown_times.push(shown)
    _exit = on_exit(() => {
      if @shown_times.find(shown) is some(i) { _ = @shown_times.remove(i) }
    })

    await until false
  }
}

// The server moves its times on every minute, so one that stands still has had no news.
pub view OutOfDateAlert() {
  // The time of the oldest thing on the screen, or else of the page's last news of any kind.
  live as_of = @shown_times.min() else server_clock.minute?.as_of

  // When the screen first had that time. The server's clock alone would put off the alert if it
  // were set back, and this alone would miss that Back can show a river that's old already.
  var first_shown: Heard? = none
  var is_out_of_date = false

  task watch {
    restart on server_clock.minute, @as_of

    minute = server_clock.minute else return
    shown_time = @as_of else return
    shown = first_heard(shown_time, @first_shown)
    @first_shown = shown
    @is_out_of_date = false
    while max(minute.time_now(), shown.time_now()) - shown_time < 5m { await sleep(5s) }
    @is_out_of_date = true
  }

  if @is_out_of_date and @as_of is some(as_of) {
    <p class="alert warning" role="alert">
      "This page has had no news since {alaska_time.text(as_of)}. The river may have changed."
    </p>
  }
}

fn first_heard(as_of: Moment, last: Heard?) -> Heard {
  if last is some(heard) and heard.as_of == as_of { heard } else { Heard(as_of) }
}
