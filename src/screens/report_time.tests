// A second try keeps the time of the first, which goes by the server's clock.
import test_tabs { css, open_tab }
import extra/data_table { Query }
import server/scenarios { TestClient, kill, move_clock, set_disk_fault, start, wait }
import ../../share/device_clock { DeviceClock }
import ../account { sign_in_by_form }
import ../assignments
import ../helpers { TestRiver, moment, set_clock }
import ../main { play }
import ../reports
import ./report_helpers { fill_in, logged, lost_replies, lost_requests, open_form, send_over }

with scenarios, test_tabs

test "the form goes on saying \"Seen just now\" while the first try is on its way" {
  play(() => {
    tab = open_form(["Aniak"])
    fill_in(tab)
    send_over(tab, :late_reply(1s))
    expect tab.is_visible("Seen just now.")
      and not tab.is_visible("Sent: ice moving, water rising.")
    wait(2s)
    expect tab.is_visible("Seen just now.") and tab.is_visible("Sent: ice moving, water rising.")
  })
}

test "a report that can't be sent for hours keeps the time that it was seen" {
  set_time_limit(120s)
  play(() => {
    tab = open_form(["Aniak"])
    fill_in(tab)
    send_over(tab, :offline, lasting: 3h)
    tab.click("Send report")
    expect logged() == ["Mar 1, 2027, 12:00 AM Sent Mar 1, 3:00 AM Aniak Mile 0 Moving Rising"]
  })
}

test "a report that's lost on a weak signal keeps the time that it was seen" {
  set_time_limit(120s)
  play(() => {
    tab = open_form(["Aniak"])
    fill_in(tab)
    send_over(tab, lost_requests)
    wait(2m)
    expect tab.is_visible("This may or may not have been saved. Please check.")
    tab.set_network(:ok)
    move_clock(3h)
    tab.click("Send report")
    expect logged() == ["Mar 1, 2027, 12:00 AM Sent Mar 1, 3:02 AM Aniak Mile 0 Moving Rising"]
  })
}

type Trouble =
  | no_signal
  | lost_requests
  | lost_replies
  | server_down
  | disk_full
  | unassigned
  | signed_out

test "whatever stops a report, it's saved once, with the time of the first try" {
  set_time_limit(120s)
  trouble = each(Trouble.all)
  play(() => {
    river = TestRiver()
    (ann, ann_id) = river.observer("ann", ["Aniak", "Bethel"])
    tab = ann.open_tab("/report")
    tab.click("Aniak")
    fill_in(tab)
    match trouble {
      :no_signal => tab.set_network(:offline)
      :lost_requests => tab.set_network(lost_requests)
      :lost_replies => tab.set_network(lost_replies)
      :server_down => kill()
      :disk_full => set_disk_fault(:full)
      :unassigned | :signed_out => tab.set_network(:late_request(1s))
    }

    tab.click("Send report")
    if trouble is :unassigned {
      river.cora.send(Server.assignments.remove(river.id("Aniak"), ann_id))
    }

    if trouble is :signed_out { _ = ann.post("/_calls/sign_out", "") }
    wait(2m)
    match trouble {
      :no_signal | :lost_requests | :lost_replies => tab.set_network(:ok)
      :server_down => start([])
      :disk_full => set_disk_fault(:ok)
      :unassigned => river.cora.send(Server.assignments.add(river.id("Aniak"), ann_id))
      :signed_out => sign_in_by_form(tab, "ann", "a-password")
    }

    move_clock(3h)
    wait(1m)
    expect tab.is_checked("Aniak")
    tab.click("Send report")
    expect open_tab("/log", browser: "visitor").texts(css(".seen")) == ["Mar 1, 2027, 12:00 AM"]
  })
}

data WrongClock { ahead_by: Duration }

WrongClock is DeviceClock {
  fn now(self) -> Moment { Clock.now() + @ahead_by }
}

test "a second try from a phone that's an hour wrong is saved at the right time, and marks the jam"
    with DeviceClock = WrongClock { ahead_by: each(-1h, 1h) } {
  set_time_limit(120s)
  is_reloaded = each(false, true)
  play(() => {
    set_clock("2027-03-01T12:00:00-09:00")
    river = TestRiver()
    (ann, _) = river.observer("ann", ["Kalskag"])
    (bo, _) = river.observer("bo", ["Tuluksak"])
    _ = ann.send(river.report("Kalskag", :solid, :steady, ago: 20m))
    _ = bo.send(river.report("Tuluksak", :solid, :falling, ago: 20m))
    tab = ann.open_tab("/report")
    fill_in(tab)
    send_over(tab, :offline)
    wait(1m)
    move_clock(29m)
    expect tab.value("Alaska time") == "12:00"
    tab.set_network(:ok)
    if is_reloaded { tab.reload() }
    expect tab.value("Alaska time") == "12:00"
    tab.click("Send report")
    expect tab.is_visible("Sent: ice moving, water rising.")

    visitor = open_tab("/at/{river.id("Kalskag")}")
    expect visitor.texts(css(".seen")) == ["Mar 1, 2027, 12:00 PM", "Mar 1, 2027, 11:40 AM"]
    expect visitor.texts(css(".jam-card :is(.kind, h2)"))
      == ["Possible jam", "Between Kalskag and Tuluksak"]
  })
}

test "a second try in the hour that repeats is later than a report from that hour's first time" {
  set_time_limit(120s)
  play(() => {
    set_clock("2027-11-07T01:45:00-08:00")
    river = TestRiver()
    (ann, _) = river.observer("ann", ["Kalskag"])
    _ = ann.send(river.report("Kalskag", :solid, :steady))
    move_clock(45m)
    tab = ann.open_tab("/report")
    fill_in(tab)
    send_over(tab, :offline, lasting: 1m)
    expect tab.value("Alaska time") == "01:30"
    tab.click("Send report")
    tab.click("Log")
    expect tab.texts(css("tbody tr")) == [
      "Nov 7, 2027, 1:30 AM By ann Kalskag Mile 30 Moving Rising Withdraw",
      "Nov 7, 2027, 1:45 AM By ann Kalskag Mile 30 Solid Steady Withdraw",
    ]
  })
}

type Timing = failed_try | failed_try_after_back | saw_it_earlier

test "whatever the phone's clock says, a time that the form fills in is the server's minute"
    with DeviceClock = WrongClock { ahead_by: each(-25h, 0s, 90s, 24h * 400) } {
  set_time_limit(120s)
  timing = each(Timing.all)

  // The page is opened late in a minute, and the second of these is in the hour that repeats.
  (opened_at, seen_at, shown) = each<(Str, Str, Str)>(
    ("2027-05-04T20:56:50-08:00", "2027-05-05T00:00:00-08:00", "2027-05-05 00:00"),
    ("2027-11-06T23:26:50-08:00", "2027-11-07T01:30:00-09:00", "2027-11-07 01:30"),
  )
  play(() => {
    set_clock(opened_at)
    (ann, _) = TestRiver().observer("ann", ["Kalskag"])
    tab = ann.open_tab("/report")
    if timing is :failed_try_after_back { tab.click("Log") }
    tab.set_network(:offline)
    wait(3m + 20s)
    if timing is :failed_try_after_back { tab.back() }
    move_clock(3h)
    fill_in(tab)
    tab.click(if timing is :saw_it_earlier { "I saw it earlier" } else { "Send report" })
    wait(1m)
    move_clock(2h)
    tab.set_network(:ok)
    tab.reload()
    expect "{tab.value("Day seen")} {tab.value("Alaska time")}" == shown
    tab.click("Send report")
    expect times_saved(ann) == [moment(seen_at)]
  })
}

fn times_saved(client: TestClient) -> List<Moment> {
  client.send(Server.reports.log(none, Query {})).rows.map(it => it.sighting.seen_at)
}

test "a time that's typed over the form's own is taken as typed"
    with DeviceClock = WrongClock { ahead_by: -1h } {
  set_time_limit(120s)
  (typed, seen_at) = each<(Str, Str)>(
    ("00:40", "2027-11-07T00:40:00-08:00"),
    ("01:20", "2027-11-07T01:20:00-08:00"),  // A time that repeats is taken the first time.
  )
  play(() => {
    set_clock("2027-11-07T01:30:00-09:00")
    (ann, _) = TestRiver().observer("ann", ["Kalskag"])
    tab = ann.open_tab("/report")
    fill_in(tab)
    send_over(tab, :offline)
    wait(1m)
    tab.type("Alaska time", typed)
    tab.set_network(:ok)
    tab.click("Send report")
    expect times_saved(ann) == [moment(seen_at)]
  })
}
