// A report that hasn't been sent stays on the observer's device, and is put back in the form.
import test_tabs
import server/scenarios { move_clock, wait }
import ../helpers { TestRiver, set_clock }
import ../main { play }
import ../reports { NewReport, over_the_limit }
import ./report_helpers { fill_in, logged, lost_requests, open_form, send_over }

with scenarios, test_tabs

test "a report that's over the limit stays in the form, with its time, until it can be sent" {
  set_time_limit(120s)
  play(() => {
    river = TestRiver()
    (ann, _) = river.observer("ann", ["Aniak"])
    for _ in 0..150 {
      _ = ann.send(river.report("Aniak", :solid, :steady, ago: 1h))
    }

    tab = ann.open_tab("/report")
    fill_in(tab)
    tab.type("Note", "Over the ramp")
    tab.click("Send report")
    expect tab.is_visible(over_the_limit)

    move_clock(24h + 1m)
    if each(false, true) { tab.reload() } else { wait(1s) }
    tab.click("Send report")
    expect logged()[0]
      == "Mar 1, 2027, 12:00 AM Sent Mar 2, 12:01 AM Aniak Mile 0 Moving Rising Over the ramp"
  })
}

test "a report that couldn't be sent is still there after the phone reloads the page" {
  set_time_limit(120s)
  play(() => {
    tab = open_form(["Aniak"])
    fill_in(tab)
    send_over(tab, :offline)
    wait(1m)
    move_clock(3h)
    tab.set_network(:ok)
    tab.reload()
    tab.click("Send report")
    expect logged() == ["Mar 1, 2027, 12:00 AM Sent Mar 1, 3:01 AM Aniak Mile 0 Moving Rising"]
  })
}

type Progress = given_an_earlier_time | being_sent | not_sent
type Absence = reload | closed_tab | other_screen

test "however its observer leaves and comes back, an unsent report is whole, and has its time" {
  set_time_limit(120s)
  (progress, absence) = (each(Progress.all), each(Absence.all))
  play(() => {
    (ann, _) = TestRiver().observer("ann", ["Aniak", "Bethel"])
    var tab = ann.open_tab("/report")
    tab.click("Bethel")
    fill_in(tab)
    tab.type("Note", "Over the ramp")
    if progress is :given_an_earlier_time {
      tab.click("I saw it earlier")
    } else {
      send_over(tab, lost_requests)
    }

    if progress is :not_sent { wait(2m) }
    match absence {
      :reload => tab.reload()
      :closed_tab => {
        tab.close()
        tab = ann.open_tab("/account")
      }
      :other_screen => tab.click("ann")
    }

    wait(2m)
    tab.set_network(:ok)
    move_clock(3h)
    if absence is not :reload { tab.click("Report") }

    // A page that went while its report was on the way asks what became of that.
    if tab.is_visible("It wasn't saved") { tab.click("It wasn't saved") }
    tab.click("Send report")
    sent_at = if progress is :not_sent { "3:04 AM" } else { "3:02 AM" }
    expect logged()
      == ["Mar 1, 2027, 12:00 AM Sent Mar 1, {sent_at} Bethel Mile 140 Moving Rising Over the ramp"]

    // Once it's sent, the next report starts afresh.
    tab.reload()
    expect tab.is_visible("Seen just now.") and not tab.is_checked("Rising")
  })
}

test "a report whose Send was never pressed still says \"just now\", twenty hours later" {
  set_time_limit(120s)
  play(() => {
    (ann, _) = TestRiver().observer("ann", ["Kalskag"])
    closed = ann.open_tab("/report")
    closed.click("Solid")
    closed.click("Steady")
    wait(5s)
    closed.close()
    move_clock(20h)
    tab = ann.open_tab("/report")
    expect tab.is_checked("Solid") and tab.is_checked("Steady") and tab.is_visible("Seen just now.")
    expect logged() == []
    tab.click("Send report")
    expect logged() == ["Mar 1, 2027, 8:00 PM Kalskag Mile 30 Solid Steady"]
  })
}

// What the release of January 2027 left on a phone after a failed try, in the hour that repeats.
// Phones may still have such reports, so don't bring this up to date to match the form.
const stored_report: [u8] = embed "stored_report.json"
const stored_at = "stet-draft/bc5c58d6-108a-44cc-9317-f4255aa85cb2"
const key_of_its_try = "a233444a-ec2d-47bb-9be1-9ebdf81f3d90 1825583420367"

test "a report that an earlier release stored is put back, with its moment and its key" {
  set_time_limit(120s)
  was_saved = each(false, true)
  play(() => {
    set_clock("2027-11-07T01:30:20-09:00")
    river = TestRiver()
    (ann, _) = river.observer("ann", ["Aniak", "Kalskag"])
    point_id = river.id("Kalskag")
    if was_saved {
      report = NewReport { point_id, ice: :moving, water: :rising, note: "Over the ramp" }
      _ = ann.send(Server.reports.send(report, key_of_its_try))
    }

    move_clock(10m)
    tab = ann.open_tab("/log")
    tab.store(:unsent, stored_at, stored_report.utf8_lossy().replace("POINT_ID", point_id))
    tab.visit("/report")
    expect tab.value("Day seen") == "2027-11-07" and tab.value("Alaska time") == "01:30"
    tab.click("Send report")
    expect tab.is_visible("Sent: ice moving, water rising.")

    // The first 1:30 would be over an hour ago, and the log would then say when it was sent.
    expect logged() == ["Nov 7, 2027, 1:30 AM Kalskag Mile 30 Moving Rising Over the ramp"]
  })
}
