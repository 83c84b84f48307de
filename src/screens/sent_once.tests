// When the page says "Sent", that sighting is saved, exactly once.
import test_server { NetworkMode }
import test_tabs { BrowserTab, css, open_tab }
import extra/data_table { Query }
import server/scenarios { move_clock, wait }
import ../helpers { TestRiver }
import ../main { play }
import ../reports
import ./report_helpers { fill_in, logged, lost_replies, lost_requests, open_form, send_over }

with scenarios, test_tabs

test "a report is saved once, whatever the network does" {
  play(() => {
    tab = open_form(["Aniak"])
    fill_in(tab)
    send_over(tab, each(:lost_request(1), :lost_reply(1), :repeat(5s)))
    wait(45s)
    expect logged().size == 1
  })
}

test "a report that was saved as its page reloaded isn't sent again unawares" {
  play(() => {
    tab = open_form(["Aniak"])
    fill_in(tab)
    send_over(tab, :late_reply(1s))
    tab.reload()
    wait(20s)
    expect tab.has_text(css("form"), "This may already have been saved.")
    tab.click("It was saved")
    expect logged().size == 1 and not tab.is_checked("Rising")
    expect tab.is_checked("Aniak") and tab.is_visible("Seen just now.")
  })
}

test "a sighting that's made just now is saved, though it's like one whose replies were lost" {
  set_time_limit(120s)
  is_new = each(true, false)
  play(() => {
    river = TestRiver()
    (bo, _) = river.observer("bo", ["Tuluksak", "Bethel"])
    tab = river.observer("ann", ["Kalskag"]).0.open_tab("/report")
    fill_in(tab)
    send_over(tab, lost_replies, lasting: 3m)
    move_clock(13h)
    wait(1m)
    _ = bo.send(river.report("Tuluksak", :solid, :falling))
    _ = bo.send(river.report("Bethel", :solid, :steady))
    if is_new { tab.click("I saw it just now") }
    tab.click("Send report")

    visitor = open_tab("/at/{river.id("Kalskag")}")
    times: List<Text> = ["Mar 1, 2027, 1:04 PM", "Mar 1, 2027, 12:00 AM"]
    expect visitor.texts(css(".seen")) == if is_new { times } else { times[1..] }
    visitor.click("River")
    expect visitor.texts(css(".jam-card :is(.kind, h2)"))
      == if is_new { ["Possible jam", "Between Kalskag and Tuluksak"] } else { [] }
  })
}

type FirstTry = saved | lost | no_signal

table FirstTry.network(self) -> NetworkMode {
  :saved     => lost_replies
  :lost      => lost_requests
  :no_signal => :offline
}

type NextStep =
  | nothing
  | reload
  | just_now
  | just_now_and_reload
  | reload_and_just_now
  | other_water
  | other_water_and_back
  | other_time
  | add_note

test "whatever follows a failed try, once the page says Sent each sighting is saved once" {
  set_time_limit(120s)
  (first_try, next_step) = (each(FirstTry.all), each(NextStep.all))

  // The page itself only knows a repeated call for 23 hours.
  (gap, later) =
    each<(Duration, Str)>((10m, "Mar 1, 2027, 12:13 AM"), (30h, "Mar 2, 2027, 6:03 AM"))
  play(() => {
    tab = open_form(["Kalskag"])
    fill_in(tab)
    send_over(tab, first_try.network(), lasting: 3m)
    move_clock(gap)
    wait(20s)
    take_step(tab, next_step)
    tab.click("Send report")

    // The page can first say what became of the earlier try, unless this sighting is new.
    if next_step is not :just_now | :just_now_and_reload | :reload_and_just_now
        and not says_sent(tab) {
      wait(1s)
      tab.click("Send report")
    }

    expect says_sent(tab) and tab.count(css("[role=alert]")) == 0
    late = if gap == 30h { " Sent Mar 2, 6:03 AM" } else { "" }
    (seen, what) = match next_step {
      :nothing | :reload | :other_water_and_back => ("Mar 1, 2027, 12:00 AM{late}", "Rising")
      :just_now | :just_now_and_reload | :reload_and_just_now => (Text(later), "Rising")
      :other_water => ("Mar 1, 2027, 12:00 AM{late}", "Steady")
      :other_time => ("Mar 1, 2027, 12:02 AM{late}", "Rising")
      :add_note => ("Mar 1, 2027, 12:00 AM{late}", "Rising Over the ramp")
    }

    first = "Mar 1, 2027, 12:00 AM Kalskag Mile 30 Moving Rising"
    second = "{seen} Kalskag Mile 30 Moving {what}"
    is_unchanged = next_step is :nothing | :reload | :other_water_and_back
    expect logged() == match (first_try, is_unchanged) {
      (:saved, true) => [first]
      (:saved, false) => [second, first]
      else => [second]
    }
  })
}

fn take_step(tab: BrowserTab, step: NextStep) {
  if step is :just_now | :just_now_and_reload { tab.click("I saw it just now") }
  if step is :other_water | :other_water_and_back { tab.click("Steady") }
  if step is :other_water_and_back { tab.click("Rising") }
  if step is :other_time { tab.type("Alaska time", "00:02") }
  if step is :add_note { tab.type("Note", "Over the ramp") }
  if step is :reload | :just_now_and_reload | :reload_and_just_now {
    tab.reload()
    wait(20s)

    // An observer can't be expected to know.
    if tab.is_visible("It wasn't saved") { tab.click("It wasn't saved") }
  }

  if step is :reload_and_just_now { tab.click("I saw it just now") }
}

fn says_sent(tab: BrowserTab) -> Bool { tab.has_text(css("body"), "Sent: ice moving") }

test "a try that was set aside doesn't stop a later report, on a page that's opened afresh" {
  set_time_limit(120s)
  play(() => {
    tab = open_form(["Kalskag"])
    fill_in(tab)
    send_over(tab, lost_replies, lasting: 3m)
    tab.click("I saw it just now")
    tab.click("Send report")
    wait(1m)
    tab.reload()
    tab.click("Moving")
    tab.click("Steady")
    tab.click("Send report")
    expect says_sent(tab) and logged().size == 3
  })
}

const stopped = "Your earlier try was saved, so this one wasn't sent. Please check."

test "another point makes another report, once the page has said that the first was saved" {
  set_time_limit(120s)
  play(() => {
    tab = open_form(["Aniak", "Kalskag"])
    tab.click("Kalskag")
    fill_in(tab)
    send_over(tab, lost_replies, lasting: 3m)
    tab.click("Aniak")
    tab.click("Send report")
    expect tab.is_visible(stopped) and not says_sent(tab)
    wait(1s)
    tab.click("Send report")
    expect says_sent(tab)
      and logged() == [
        "Mar 1, 2027, 12:00 AM Aniak Mile 0 Moving Rising",
        "Mar 1, 2027, 12:00 AM Kalskag Mile 30 Moving Rising",
      ]
  })
}

test "sending the unchanged form doesn't bring back a report that has been withdrawn" {
  set_time_limit(120s)
  play(() => {
    river = TestRiver()
    tab = river.observer("ann", ["Kalskag"]).0.open_tab("/report")
    fill_in(tab)
    send_over(tab, lost_replies, lasting: 3m)
    [saved] = river.cora.send(Server.reports.log(none, Query {})).rows else never
    river.cora.send(Server.reports.withdraw(saved.id))
    tab.click("Send report")
    expect not says_sent(tab)
    wait(1s)
    tab.click("Send report")
    expect says_sent(tab)
    expect logged() == ["Mar 1, 2027, 12:00 AM Kalskag Mile 30 Moving Rising Withdrawn"]
    expect open_tab("/at/{river.id("Kalskag")}").texts(css(".summary dd"))
      == ["Unknown", "No reports yet"]
  })
}
