import random
import test_tabs { BrowserTab, css, open_tab }
import time
import server/scenarios { move_clock, wait }
import ../helpers { TestRiver }
import ../main { play }

with scenarios, test_tabs

// Over the last day, the ice lets go at Aniak and then at Kalskag, and may have jammed below there.
fn report_a_breakup() {
  river = TestRiver()
  (ann, _) = river.observer("ann", ["Aniak", "Kalskag", "Tuluksak"])
  _ = ann.send(river.report("Aniak", :moving, :steady, ago: 18h))
  _ = ann.send(river.report("Kalskag", :gone, :rising, ago: 6h))
  _ = ann.send(river.report("Kalskag", :solid, :steady, ago: 42h))
  _ = ann.send(river.report("Tuluksak", :solid, :falling, ago: 3h))
}

fn attributes(tab: BrowserTab, selector: Str, names: [Str]) -> Text {
  names.map(name => tab.attribute(css(selector), name) else "missing").join(" ")
}

test "each sighting, the front and the possible jam are drawn at their time and place" {
  play(() => {
    report_a_breakup()
    tab = open_tab("/?days=1")
    expect tab.texts(css(".axis li"))
      == ["Aniak 0", "Kalskag 30", "Bluff 50", "Tuluksak 90", "Bethel 140"]

    // 140 miles take 380 pixels, so miles 0, 30 and 90 are 44, 125 and 288 pixels down.
    box: [Str] = ["x", "width", "y", "height"]
    expect attributes(tab, ".spell.ice-moving", box) == "25% 50% 38 12"
    expect attributes(tab, ".spell.ice-gone", box) == "75% 25% 119 12"
    expect attributes(tab, ".spell.ice-solid", box) == "87.5% 12.5% 282 12"
    expect attributes(tab, ".sighting:has(.rising)", ["x", "y"]) == "75% 125"
    expect attributes(tab, ".sighting:has(.falling)", ["x", "y"]) == "87.5% 288"
    expect attributes(tab, ".front", ["x1", "y1", "x2", "y2"]) == "25% 44 75% 125"
    expect attributes(tab, ".episode", box) == "87.5% 12.5% 125 163"
    expect attributes(tab, ".episode", ["data-tip"]) == "Possible jam between Kalskag and Tuluksak"

    tab.hover(css(".sighting .rising"))
    wait(1s)
    expect tab.is_visible("Kalskag, Feb 28, 6:00 PM: ice gone, water rising")
  })
}

test "looking back moves the diagram, but the warning above it stays in the present" {
  play(() => {
    report_a_breakup()
    tab = open_tab("/")
    expect tab.texts(css(".date")) == ["Feb 26", "Feb 27", "Feb 28"]
    tab.click("1 day")
    tab.click("Earlier")
    tab.reload()
    expect tab.texts(css(".period")) == ["Feb 27, 2027, 12:00 AM to Feb 28, 12:00 AM"]
    expect attributes(tab, ".spell", ["x", "width", "y"]) == "25% 50% 119"
    expect tab.count(css(".episode")) == 0 and tab.is_visible("Between Kalskag and Tuluksak")

    tab.type("Last day shown", "2027-02-26")
    tab.press("enter")
    expect tab.texts(css(".date")) == ["Feb 26"]
    tab.click("Later")
    tab.click("Later")
    expect tab.address() == "/?days=1" and tab.has_text(css(".period"), "to now")
  })
}

test "\"Later\" goes on to the present once that's less than half a diagram further" {
  play(() => {
    _ = TestRiver()
    tab = open_tab("/?days=14&until=2027-02-09T09:00:00Z")
    expect tab.texts(css(".period")) == ["Jan 26, 2027, 12:00 AM to Feb 9, 12:00 AM"]
    tab.click("Later")
    expect tab.texts(css(".period")) == ["Feb 15, 2027, 12:00 AM to now"]
  })
}

// It's noon on Mar 1, 2027, and the field begins at Feb 26.
fn open_last_day() -> BrowserTab {
  move_clock(12h)
  _ = TestRiver()
  tab = open_tab("/?days=1&until=2027-02-27T09:00:00Z")
  tab.focus("Last day shown")
  tab
}

fn press_digits(tab: BrowserTab, digits: Str, gap: Duration) {
  for digit in digits.replace(" ", "").chars {
    tab.press("{digit}")
    wait(gap)
  }
}

test "typing 05 04 2026 a key at a time gives May 4, 2026, at any speed" {
  set_time_limit(120s)
  gap = each(150ms, 400ms, 2s)
  (digits, day, period) = each<(Str, Str, Str)>(
    ("05 04 2026", "2026-05-04", "May 4, 2026, 12:00 AM to May 5, 12:00 AM"),
    ("12 25 2026", "2026-12-25", "Dec 25, 2026, 12:00 AM to Dec 26, 12:00 AM"),
  )
  play(() => {
    tab = open_last_day()
    press_digits(tab, digits, gap)
    expect tab.value("Last day shown") == day and tab.texts(css(".period")) == [period]
  })
}

test "any date that's typed stays as typed, and is the last day shown unless it's still to come" {
  set_time_limit(5m)
  (today, seed) = (time.Date.parse("2027-03-01") else never, each(0..4))
  play(() => {
    var rng = random.new(seed)
    tab = open_last_day()
    for _ in 0..10 {
      day = today.plus_days(rng.below(1200) - 800) else never
      gap = 1ms * (10 + rng.below(2000))
      press_digits(tab, "{day.month.zero_pad(2)}{day.day.zero_pad(2)}{day.year}", gap)
      wait(1s)
      expect tab.value("Last day shown") == "{day}"
      beginning = "{time.month_names[day.month - 1].first_bytes(3)} {day.day}, {day.year}, "
      expect tab.has_text(css(".period"), if day < today { beginning } else { "to now" })

      // Once they've left the field, it agrees with the diagram.
      tab.focus("1 day")
      expect tab.value("Last day shown") == "{if day < today { day } else { today }}"
      tab.focus("Last day shown")
    }
  })
}

test "a half-typed year leaves the diagram alone, and an absurd address doesn't break it" {
  play(() => {
    report_a_breakup()
    tab = open_tab("/")
    tab.type("Last day shown", "0002-02-26")
    tab.press("enter")

    // The month and the day are typed first, and do move it.
    expect tab.texts(css(".period")) == ["Feb 24, 2027, 12:00 AM to Feb 27, 12:00 AM"]
    tab.visit("/?until=0000-01-01T00:00:00Z")
    expect tab.count(css(".axis li")) == 5 and tab.count(css(".spell")) == 0
  })
}

test "a jam that's not ruled out is drawn as such, even if its reports are off the diagram" {
  play(() => {
    river = TestRiver()
    (ann, _) = river.observer("ann", ["Kalskag", "Tuluksak"])
    _ = ann.send(river.report("Kalskag", :moving, :rising, ago: 60h))
    for ago in [60h, 30h, 20h, 10h] {
      _ = ann.send(river.report("Tuluksak", :solid, :falling, ago))
    }

    tab = open_tab("/?days=1")
    expect attributes(tab, ".episode.unconfirmed", ["x", "width", "y", "height"])
      == "0% 100% 44 244"
  })
}
