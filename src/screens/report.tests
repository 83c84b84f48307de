// Filling in the report form, and the point that a report is for. The form's other rules are in
// report_time.tests, sent_once.tests and unsent_report.tests.
import test_tabs { css }
import server/scenarios { becomes_true, wait }
import ../assignments
import ../helpers { TestRiver }
import ../main { play }
import ./report_helpers { fill_in, logged, open_form, send_over }

with scenarios, test_tabs

test "an observer with one point reports in three taps" {
  play(() => {
    tab = open_form(["Kalskag"])
    expect tab.is_checked("Kalskag")
    fill_in(tab)
    tab.click("Send report")
    expect tab.is_visible("Sent: ice moving, water rising.")
    expect tab.is_checked("Kalskag") and not tab.is_checked("Rising")
    expect logged() == ["Mar 1, 2027, 12:00 AM Kalskag Mile 30 Moving Rising"]
  })
}

test "an observer picks among their own points, and gives an earlier time in Alaska time" {
  play(() => {
    tab = open_form(["Bethel", "Aniak"])
    expect tab.texts(css("label:has([name=point_id])")) == ["Aniak", "Bethel"]
    fill_in(tab)
    tab.click("Send report")
    expect logged().is_empty()

    tab.click("Bethel")
    tab.type("Note", "Over the ramp")
    tab.click("I saw it earlier")
    tab.type("Alaska time", "07:30")
    tab.click("Send report")
    expect tab.is_visible("That time hasn't come yet in Alaska. Check the day and the time.")
    tab.type("Day seen", "2027-02-28")
    tab.click("Send report")
    expect logged()
      == ["Feb 28, 2027, 7:30 AM Sent Mar 1, 12:00 AM Bethel Mile 140 Moving Rising Over the ramp"]
  })
}

test "an observer who is taken off a point while their report is on its way is told" {
  play(() => {
    river = TestRiver()
    (ann, ann_id) = river.observer("ann", ["Aniak"])
    tab = ann.open_tab("/report")
    fill_in(tab)
    send_over(tab, :late_request(1s))
    river.cora.send(Server.assignments.remove(river.id("Aniak"), ann_id))
    expect becomes_true(5s, () => tab.has_text(css("body"), "You aren't assigned to that point."))
    expect logged().is_empty()

    // The form has gone, but they can still read what they had entered.
    expect tab.count(css("form")) == 0 and tab.has_text(css("main"), "Rising")
  })
}

test "a report begun for Bethel isn't filed at Aniak when its observer is taken off Bethel" {
  play(() => {
    river = TestRiver()
    (ann, ann_id) = river.observer("ann", ["Aniak", "Bethel"])
    tab = ann.open_tab("/report")
    tab.click("Bethel")
    fill_in(tab)
    river.cora.send(Server.assignments.remove(river.id("Bethel"), ann_id))
    wait(5s)
    tab.click("Send report")
    expect logged() == []
    expect tab.is_visible("This is required.") and tab.is_focused("Aniak")
  })
}

test "however an observer's points change, a report is saved where it was begun, or not at all" {
  set_time_limit(120s)
  before = each<List<Text>>(["Kalskag"], ["Aniak", "Kalskag"], ["Kalskag", "Bethel"])
  after = each<List<Text>>(["Kalskag"], ["Aniak"], ["Aniak", "Kalskag"], ["Aniak", "Bethel"])
  play(() => {
    river = TestRiver()
    (ann, ann_id) = river.observer("ann", before.map(name => name[..]))
    tab = ann.open_tab("/report")
    if before.size > 1 { tab.click("Kalskag") }
    fill_in(tab)
    for name in after {
      river.cora.send(Server.assignments.add(river.id(name), ann_id))
    }

    for name in before.filter(name => not after.has(name)) {
      river.cora.send(Server.assignments.remove(river.id(name), ann_id))
    }

    wait(5s)
    tab.click("Send report")
    saved: List<Text> = ["Mar 1, 2027, 12:00 AM Kalskag Mile 30 Moving Rising"]
    expect logged() == if after.has("Kalskag") { saved } else { [] }
  })
}

test "\"I saw it just now\" keeps what was entered, and the point that it was begun for" {
  set_time_limit(120s)
  moved = each("never", "before", "after")
  play(() => {
    river = TestRiver()
    (ann, ann_id) = river.observer("ann", ["Kalskag"])
    tab = ann.open_tab("/report")
    tab.type("Note", "Over the ramp")
    fill_in(tab)
    send_over(tab, :offline, lasting: 3m)
    if moved != "before" { tab.click("I saw it just now") }
    if moved != "never" {
      river.cora.send(Server.assignments.add(river.id("Aniak"), ann_id))
      river.cora.send(Server.assignments.remove(river.id("Kalskag"), ann_id))
    }

    wait(20s)
    if moved == "before" { tab.click("I saw it just now") }
    tab.click("Send report")
    saved: List<Text> = ["Mar 1, 2027, 12:03 AM Kalskag Mile 30 Moving Rising Over the ramp"]
    expect logged() == if moved == "never" { saved } else { [] }
    expect tab.is_visible("This is required.") == (moved != "never")
  })
}
