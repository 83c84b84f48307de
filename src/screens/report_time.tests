// The time of a report whose first try failed goes by the server's clock.
import test_tabs { css, open_tab }
import extra/data_table { Query }
import server/scenarios { TestClient, move_clock, wait }
import ../../share/device_clock { DeviceClock }
import ../helpers { TestRiver, moment, set_clock }
import ../main { play }
import ../reports
import ./report_helpers { fill_in, send_over }

with scenarios, test_tabs

data WrongClock { ahead_by: Duration }

WrongClock is DeviceClock {
  fn now(self) -> Moment { Clock.now() + @ahead_by }
}

test "a second try from a phone that's an hour wrong is saved at the right time, and marks the jam"
    with DeviceClock = WrongClock { ahead_by: each(-1h, 1h) } {
  set_time_limit(120s)
  is_reloaded = each(false, true)
  play(() => {
    set_clock("2027-03-01T12:00:00-09:00")
    river = TestRiver()
    (ann, _) = river.observer("ann", ["Kalskag"])
    (bo, _) = river.observer("bo", ["Tuluksak"])
    _ = ann.send(river.report("Kalskag", :solid, :steady, ago: 20m))
    _ = bo.send(river.report("Tuluksak", :solid, :falling, ago: 20m))
    tab = ann.open_tab("/report")
    fill_in(tab)
    send_over(tab, :offline)
    wait(1m)
    move_clock(29m)
    expect tab.value("Alaska time") == "12:00"
    tab.set_network(:ok)
    if is_reloaded { tab.reload() }
    expect tab.value("Alaska time") == "12:00"
    tab.click("Send report")
    expect tab.is_visible("Sent: ice moving, water rising.")

    visitor = open_tab("/at/{river.id("Kalskag")}")
    expect visitor.texts(css(".seen")) == ["Mar 1, 2027, 12:00 PM", "Mar 1, 2027, 11:40 AM"]
    expect visitor.texts(css(".jam-card :is(.kind, h2)"))
      == ["Possible jam", "Between Kalskag and Tuluksak"]
  })
}

test "a second try in the hour that repeats is later than a report from that hour's first time" {
  set_time_limit(120s)
  play(() => {
    set_clock("2027-11-07T01:45:00-08:00")
    river = TestRiver()
    (ann, _) = river.observer("ann", ["Kalskag"])
    _ = ann.send(river.report("Kalskag", :solid, :steady))
    move_clock(45m)
    tab = ann.open_tab("/report")
    fill_in(tab)
    send_over(tab, :offline, lasting: 1m)
    expect tab.value("Alaska time") == "01:30"
    tab.click("Send report")
    tab.click("Log")
    expect tab.texts(css("tbody tr")) == [
      "Nov 7, 2027, 1:30 AM By ann Kalskag Mile 30 Moving Rising Withdraw",
      "Nov 7, 2027, 1:45 AM By ann Kalskag Mile 30 Solid Steady Withdraw",
    ]
  })
}

type Timing = failed_try | failed_try_after_back | saw_it_earlier

test "whatever the phone's clock says, a time that the form fills in is the server's minute"
    with DeviceClock = WrongClock { ahead_by: each(-25h, 0s, 90s, 24h * 400) } {
  set_time_limit(120s)
  timing = each(Timing.all)

  // The page is opened late in a minute, and the second of these is in the hour that repeats.
  (opened_at, seen_at, shown) = each<(Str, Str, Str)>(
    ("2027-05-04T20:56:50-08:00", "2027-05-05T00:00:00-08:00", "2027-05-05 00:00"),
    ("2027-11-06T23:26:50-08:00", "2027-11-07T01:30:00-09:00", "2027-11-07 01:30"),
  )
  play(() => {
    set_clock(opened_at)
    (ann, _) = TestRiver().observer("ann", ["Kalskag"])
    tab = ann.open_tab("/report")
    if timing is :failed_try_after_back { tab.click("Log") }
    tab.set_network(:offline)
    wait(3m + 20s)
    if timing is :failed_try_after_back { tab.back() }
    move_clock(3h)
    fill_in(tab)
    tab.click(if timing is :saw_it_earlier { "I saw it earlier" } else { "Send report" })
    wait(1m)
    move_clock(2h)
    tab.set_network(:ok)
    tab.reload()
    expect "{tab.value("Day seen")} {tab.value("Alaska time")}" == shown
    tab.click("Send report")
    expect times_saved(ann) == [moment(seen_at)]
  })
}

fn times_saved(client: TestClient) -> List<Moment> {
  client.send(Server.reports.log(none, Query {})).rows.map(it => it.sighting.seen_at)
}

test "a time that's typed over the form's own is taken as typed"
    with DeviceClock = WrongClock { ahead_by: -1h } {
  set_time_limit(120s)
  (typed, seen_at) = each<(Str, Str)>(
    ("00:40", "2027-11-07T00:40:00-08:00"),
    ("01:20", "2027-11-07T01:20:00-08:00"),  // A time that repeats is taken the first time.
  )
  play(() => {
    set_clock("2027-11-07T01:30:00-09:00")
    (ann, _) = TestRiver().observer("ann", ["Kalskag"])
    tab = ann.open_tab("/report")
    fill_in(tab)
    send_over(tab, :offline)
    wait(1m)
    tab.type("Alaska time", typed)
    tab.set_network(:ok)
    tab.click("Send report")
    expect times_saved(ann) == [moment(seen_at)]
  })
}
