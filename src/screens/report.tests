import test_tabs { css, open_tab }
import server/scenarios { becomes_true, kill, move_clock, set_disk_fault, start, wait }
import ../account { sign_in_by_form }
import ../assignments
import ../helpers { TestRiver }
import ../main { play }
import ../reports { over_the_limit }
import ./report_helpers { fill_in, logged, lost_replies, lost_requests, open_form, send_over }

with scenarios, test_tabs

test "an observer with one point reports in three taps" {
  play(() => {
    tab = open_form(["Kalskag"])
    expect tab.is_checked("Kalskag")
    fill_in(tab)
    tab.click("Send report")
    expect tab.is_visible("Sent: ice moving, water rising.")
    expect tab.is_checked("Kalskag") and not tab.is_checked("Rising")
    expect logged() == ["Mar 1, 2027, 12:00 AM Kalskag Mile 30 Moving Rising"]
  })
}

test "an observer picks among their own points, and gives an earlier time in Alaska time" {
  play(() => {
    tab = open_form(["Bethel", "Aniak"])
    expect tab.texts(css("label:has([name=point_id])")) == ["Aniak", "Bethel"]
    fill_in(tab)
    tab.click("Send report")
    expect logged().is_empty()

    tab.click("Bethel")
    tab.type("Note", "Over the ramp")
    tab.click("I saw it earlier")
    tab.type("Alaska time", "07:30")
    tab.click("Send report")
    expect tab.is_visible("That time hasn't come yet in Alaska. Check the day and the time.")
    tab.type("Day seen", "2027-02-28")
    tab.click("Send report")
    expect logged()
      == ["Feb 28, 2027, 7:30 AM Sent Mar 1, 12:00 AM Bethel Mile 140 Moving Rising Over the ramp"]
  })
}

test "a report is saved once, whatever the network does" {
  play(() => {
    tab = open_form(["Aniak"])
    fill_in(tab)
    send_over(tab, each(:lost_request(1), :lost_reply(1), :repeat(5s)))
    wait(45s)
    expect logged().size == 1
  })
}

test "a report that can't be sent for hours keeps the time that it was seen" {
  set_time_limit(120s)
  play(() => {
    tab = open_form(["Aniak"])
    fill_in(tab)
    send_over(tab, :offline, lasting: 3h)
    tab.click("Send report")
    expect logged() == ["Mar 1, 2027, 12:00 AM Sent Mar 1, 3:00 AM Aniak Mile 0 Moving Rising"]
  })
}

test "an observer who is taken off a point while their report is on its way is told" {
  play(() => {
    river = TestRiver()
    (ann, ann_id) = river.observer("ann", ["Aniak"])
    tab = ann.open_tab("/report")
    fill_in(tab)
    send_over(tab, :late_request(1s))
    river.cora.send(Server.assignments.remove(river.id("Aniak"), ann_id))
    expect becomes_true(5s, () => tab.has_text(css("body"), "You aren't assigned to that point."))
    expect logged().is_empty()

    // The form has gone, but they can still read what they had entered.
    expect tab.count(css("form")) == 0 and tab.has_text(css("main"), "Rising")
  })
}

test "a report begun for Bethel isn't filed at Aniak when its observer is taken off Bethel" {
  play(() => {
    river = TestRiver()
    (ann, ann_id) = river.observer("ann", ["Aniak", "Bethel"])
    tab = ann.open_tab("/report")
    tab.click("Bethel")
    fill_in(tab)
    river.cora.send(Server.assignments.remove(river.id("Bethel"), ann_id))
    wait(5s)
    tab.click("Send report")
    expect logged() == []
    expect tab.is_visible("This is required.") and tab.is_focused("Aniak")
  })
}

test "however an observer's points change, a report is saved where it was begun, or not at all" {
  set_time_limit(120s)
  before = each<List<Text>>(["Kalskag"], ["Aniak", "Kalskag"], ["Kalskag", "Bethel"])
  after = each<List<Text>>(["Kalskag"], ["Aniak"], ["Aniak", "Kalskag"], ["Aniak", "Bethel"])
  play(() => {
    river = TestRiver()
    (ann, ann_id) = river.observer("ann", before.map(name => name[..]))
    tab = ann.open_tab("/report")
    if before.size > 1 { tab.click("Kalskag") }
    fill_in(tab)
    for name in after {
      river.cora.send(Server.assignments.add(river.id(name), ann_id))
    }

    for name in before.filter(name => not after.has(name)) {
      river.cora.send(Server.assignments.remove(river.id(name), ann_id))
    }

    wait(5s)
    tab.click("Send report")
    saved: List<Text> = ["Mar 1, 2027, 12:00 AM Kalskag Mile 30 Moving Rising"]
    expect logged() == if after.has("Kalskag") { saved } else { [] }
  })
}

test "a report that's lost on a weak signal keeps the time that it was seen" {
  set_time_limit(120s)
  play(() => {
    tab = open_form(["Aniak"])
    fill_in(tab)
    send_over(tab, lost_requests)
    wait(2m)
    expect tab.is_visible("This may or may not have been saved. Please check.")
    tab.set_network(:ok)
    move_clock(3h)
    tab.click("Send report")
    expect logged() == ["Mar 1, 2027, 12:00 AM Sent Mar 1, 3:02 AM Aniak Mile 0 Moving Rising"]
  })
}

type Trouble =
  | no_signal
  | lost_requests
  | lost_replies
  | server_down
  | disk_full
  | unassigned
  | signed_out

test "whatever stops a report, it's saved once, with the time of the first try" {
  set_time_limit(120s)
  trouble = each(Trouble.all)
  play(() => {
    river = TestRiver()
    (ann, ann_id) = river.observer("ann", ["Aniak", "Bethel"])
    tab = ann.open_tab("/report")
    tab.click("Aniak")
    fill_in(tab)
    match trouble {
      :no_signal => tab.set_network(:offline)
      :lost_requests => tab.set_network(lost_requests)
      :lost_replies => tab.set_network(lost_replies)
      :server_down => kill()
      :disk_full => set_disk_fault(:full)
      :unassigned | :signed_out => tab.set_network(:late_request(1s))
    }

    tab.click("Send report")
    if trouble is :unassigned {
      river.cora.send(Server.assignments.remove(river.id("Aniak"), ann_id))
    }

    if trouble is :signed_out { _ = ann.post("/_calls/sign_out", "") }
    wait(2m)
    match trouble {
      :no_signal | :lost_requests | :lost_replies => tab.set_network(:ok)
      :server_down => start([])
      :disk_full => set_disk_fault(:ok)
      :unassigned => river.cora.send(Server.assignments.add(river.id("Aniak"), ann_id))
      :signed_out => sign_in_by_form(tab, "ann", "a-password")
    }

    move_clock(3h)
    wait(1m)
    expect tab.is_checked("Aniak")
    tab.click("Send report")
    expect open_tab("/log", browser: "visitor").texts(css(".seen")) == ["Mar 1, 2027, 12:00 AM"]
  })
}

test "a report that's over the limit stays in the form, with its time, until it can be sent" {
  set_time_limit(120s)
  play(() => {
    river = TestRiver()
    (ann, _) = river.observer("ann", ["Aniak"])
    for _ in 0..150 {
      _ = ann.send(river.report("Aniak", :solid, :steady, ago: 1h))
    }

    tab = ann.open_tab("/report")
    fill_in(tab)
    tab.type("Note", "Over the ramp")
    tab.click("Send report")
    expect tab.is_visible(over_the_limit)

    move_clock(24h + 1m)
    if each(false, true) { tab.reload() } else { wait(1s) }
    tab.click("Send report")
    expect logged()[0]
      == "Mar 1, 2027, 12:00 AM Sent Mar 2, 12:01 AM Aniak Mile 0 Moving Rising Over the ramp"
  })
}

test "the form doesn't show the phone's own time while a report is on its way" {
  play(() => {
    tab = open_form(["Aniak"])
    fill_in(tab)
    send_over(tab, :late_reply(1s))
    expect tab.is_visible("Seen just now.")
      and not tab.is_visible("Sent: ice moving, water rising.")
    wait(2s)
    expect tab.is_visible("Seen just now.") and tab.is_visible("Sent: ice moving, water rising.")
  })
}

test "a report that couldn't be sent is still there after the phone reloads the page" {
  set_time_limit(120s)
  play(() => {
    tab = open_form(["Aniak"])
    fill_in(tab)
    send_over(tab, :offline)
    wait(1m)
    move_clock(3h)
    tab.set_network(:ok)
    tab.reload()
    tab.click("Send report")
    expect logged() == ["Mar 1, 2027, 12:00 AM Sent Mar 1, 3:01 AM Aniak Mile 0 Moving Rising"]
  })
}

type Progress = given_an_earlier_time | being_sent | not_sent
type Absence = reload | closed_tab | other_screen

test "however its observer leaves and comes back, an unsent report is whole, and has its time" {
  set_time_limit(120s)
  (progress, absence) = (each(Progress.all), each(Absence.all))
  play(() => {
    (ann, _) = TestRiver().observer("ann", ["Aniak", "Bethel"])
    var tab = ann.open_tab("/report")
    tab.click("Bethel")
    fill_in(tab)
    tab.type("Note", "Over the ramp")
    if progress is :given_an_earlier_time {
      tab.click("I saw it earlier")
    } else {
      send_over(tab, lost_requests)
    }

    if progress is :not_sent { wait(2m) }
    match absence {
      :reload => tab.reload()
      :closed_tab => {
        tab.close()
        tab = ann.open_tab("/account")
      }
      :other_screen => tab.click("ann")
    }

    wait(2m)
    tab.set_network(:ok)
    move_clock(3h)
    if absence is not :reload { tab.click("Report") }

    // A page that went while its report was on the way asks what became of that.
    if tab.is_visible("It wasn't saved") { tab.click("It wasn't saved") }
    tab.click("Send report")
    sent_at = if progress is :not_sent { "3:04 AM" } else { "3:02 AM" }
    expect logged()
      == ["Mar 1, 2027, 12:00 AM Sent Mar 1, {sent_at} Bethel Mile 140 Moving Rising Over the ramp"]

    // Once it's sent, the next report starts afresh.
    tab.reload()
    expect tab.is_visible("Seen just now.") and not tab.is_checked("Rising")
  })
}

test "a report that was saved as its page reloaded isn't sent again unawares" {
  play(() => {
    tab = open_form(["Aniak"])
    fill_in(tab)
    send_over(tab, :late_reply(1s))
    tab.reload()
    wait(20s)
    expect tab.has_text(css("form"), "This may already have been saved.")
    tab.click("It was saved")
    expect logged().size == 1 and not tab.is_checked("Rising")
    expect tab.is_checked("Aniak") and tab.is_visible("Seen just now.")
  })
}
