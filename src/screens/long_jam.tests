// A jam that holds for days, with each report sent when it's seen.
import test_tabs { css, open_tab }
import server/scenarios
import ../../share/sightings { Water }
import ../helpers { WatchedRiver }
import ../main { play }

with scenarios, test_tabs

// A point reports this water every six hours, from the first hour through the last.
data Watch { name: Text, water: Water, first: Int = 0, last: Int = 0 }

// The reports that are to be sent on a river, which have been up to `hour`.
type Timetable { watched: WatchedRiver, watches: List<Watch>, hour: Int = 0 }

fn Timetable.new(watches: List<Watch>) -> Timetable {
  Timetable { watched: WatchedRiver(), watches }
}

// Sends the reports up to this time, and returns what the river's screen then has for marks.
fn Timetable.marks_at(edit self, time: Duration) -> List<Text> {
  while 1h * @hour <= time {
    for watch in @watches {
      if watch.first <= @hour <= watch.last and (@hour - watch.first) % 6 == 0 {
        @watched.skip_to(1h * @hour, settle: 0s)
        @watched.report(watch.name, watch.water)
      }
    }

    @hour += 1
  }

  @watched.skip_to(time, settle: 2s)  // The server may reuse an answer for a second.
  shown(".jam-card :is(.kind, h2)")
}

fn shown(selector: Str) -> List<Text> {
  tab = open_tab("/")
  texts = tab.texts(css(selector))
  tab.close()
  texts
}

fn not_ruled_out(upper: Str, lower: Str) -> List<Text> {
  ["Jam not ruled out", "Between {upper} and {lower}"]
}

test "with the water above still rising, a silent village's mark stays for fourteen days" {
  set_time_limit(120s)
  play(() => {
    var timetable = Timetable([
      Watch { name: "Tuluksak", water: :falling },
      Watch { name: "Kalskag", water: :rising, last: 348 },
      Watch { name: "Bethel", water: :steady, last: 348 },
    ])
    expect timetable.marks_at(12h - 1m) == ["Possible jam", "Between Kalskag and Tuluksak"]
    for time in [12h, 85h, 340h] {
      expect timetable.marks_at(time) == not_ruled_out("Kalskag", "Bethel")
      expect shown(".jam-card :is(dt, .names)")
        == ["Just above", "Kalskag", "Inside", "Tuluksak", "Just below", "Bethel"]
      expect shown(".silence-notice, .no-marks") == []
    }

    tab = open_tab("/?days=1")
    expect ["x", "width"].map(name => tab.attribute(css(".episode.unconfirmed"), name) else "")
      == ["0%", "100%"]
    tab.close()

    expect timetable.marks_at(348h - 1m) == not_ruled_out("Kalskag", "Bethel")
    expect timetable.marks_at(348h) == []
    expect shown(".silence-notice, .no-marks")
      == ["Water is rising at Kalskag, and there's no word from Bluff, Tuluksak."]
  })
}

test "a mark goes once both of its points have been unknown for three days without a break" {
  set_time_limit(120s)
  (again, gone_at) = each((96, 180h), (170, 254h))
  play(() => {
    var timetable = Timetable([
      Watch { name: "Tuluksak", water: :falling },
      Watch { name: "Kalskag", water: :rising, last: 96 },
      Watch { name: "Kalskag", water: :rising, first: again, last: again },
      Watch { name: "Bethel", water: :steady, last: 348 },
    ])
    expect timetable.marks_at(gone_at - 1m) == not_ruled_out("Aniak", "Bethel")
    expect timetable.marks_at(gone_at) == []
  })
}

test "with the water below still falling, a mark stays until a report contradicts it" {
  set_time_limit(120s)
  play(() => {
    var timetable = Timetable([
      Watch { name: "Kalskag", water: :rising },
      Watch { name: "Tuluksak", water: :falling, last: 348 },
      Watch { name: "Kalskag", water: :falling, first: 121, last: 121 },
    ])
    expect timetable.marks_at(120h) == not_ruled_out("Aniak", "Tuluksak")
    expect timetable.marks_at(121h) == []
  })
}

test "a mark whose points report only once goes at hour 84" {
  set_time_limit(120s)
  play(() => {
    var timetable = Timetable([
      Watch { name: "Kalskag", water: :rising },
      Watch { name: "Tuluksak", water: :falling },
    ])
    expect timetable.marks_at(84h - 1m) == not_ruled_out("Aniak", "Bethel")
    expect timetable.marks_at(84h) == []
  })
}
