// Says when what's on the screen is five minutes old.
import runs { on_exit }
import ./alaska_time
import ./server_clock { Heard }

// The `as_of` of each `ShowsRiver` that's drawn.
var shown_times: List<Moment> = []

// Draw this with anything that shows the river's present state, so that the alert goes by its age.
// One query can fail while the rest get through.
pub view ShowsRiver(as_of: Moment) {
  task register {
    restart on as_of

    shown = as_of
    @shown_times.push(shown)
    _exit = on_exit(() => {
      if @shown_times.find(shown) is some(i) { _ = @shown_times.remove(i) }
    })

    await until false
  }
}

fn first_heard(as_of: Moment, last: Heard?) -> Heard {
  if last is some(heard) and heard.as_of == as_of { heard } else { Heard(as_of) }
}

// The server moves its times on every minute, so one that stands still has had no news.
pub view OutOfDateAlert(server_time: Moment) {
  live as_of = @shown_times.min() else server_time
  var last_time: Heard? = none
  var last_shown: Heard? = none
  var is_out_of_date = false

  task watch {
    restart on server_time, @as_of

    (time, shown) = (first_heard(server_time, @last_time), first_heard(@as_of, @last_shown))
    (@last_time, @last_shown) = (time, shown)
    @is_out_of_date = false

    // Back can show a river that's old already, and the server's clock can be set back too.
    while max(time.time_now(), shown.time_now()) - @as_of < 5m { await sleep(5s) }
    @is_out_of_date = true
  }

  if @is_out_of_date {
    <p class="alert warning" role="alert">
      "This page has had no news since {alaska_time.text(@as_of)}. The river may have changed."
    </p>
  }
}
