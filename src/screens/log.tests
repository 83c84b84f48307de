import test_tabs { css, open_tab }
import server/scenarios { becomes_true }
import ../helpers { TestRiver }
import ../main { play }
import ../reports { NewReport }

with scenarios, test_tabs

// A scene starts just after midnight on March 1, Alaska time.
test "the log puts a late report where it was seen, and says when it was sent" {
  play(() => {
    river = TestRiver()
    (ann, _) = river.observer("ann", ["Aniak", "Bluff"])
    expect open_tab("/log").is_visible("There are no reports yet.")
    _ = ann.send(river.report("Aniak", :gone, :falling))
    _ = ann.send(river.report("Bluff", :solid, :rising, ago: 3h))
    expect open_tab("/log").texts(css("tbody tr")) == [
      "Mar 1, 2027, 12:00 AM Aniak Mile 0 Gone Falling",
      "Feb 28, 2027, 9:00 PM Sent Mar 1, 12:00 AM Bluff Mile 50 · lookout Solid Rising",
    ]
  })
}

test "a coordinator withdraws a report, which takes down its note" {
  play(() => {
    river = TestRiver()
    report = NewReport { point_id: river.id("Aniak"), ice: :gone, water: :steady, note: "Call Bo" }
    _ = river.observer("ann", ["Aniak"]).0.send(Server.reports.send(report))
    (visitor, desk) = (open_tab("/log"), river.cora.open_tab("/log"))
    expect visitor.is_visible("Call Bo") and not visitor.is_visible("By ann")
    expect desk.is_visible("By ann")
    desk.click("Withdraw")
    desk.click("Withdraw it")
    expect becomes_true(3s, () => visitor.is_visible("Withdrawn"))
    expect not visitor.is_visible("Call Bo")
  })
}

test "the second page goes on from the first" {
  play(() => {
    river = TestRiver()
    (ann, _) = river.observer("ann", ["Aniak"])
    for hours in 1..=11 {
      _ = ann.send(river.report("Aniak", :solid, :steady, ago: 1h * hours))
    }

    tab = open_tab("/log?page_size=10")
    expect tab.count(css(".seen")) == 10
    tab.click("Next page")
    expect tab.texts(css(".seen")) == ["Feb 28, 2027, 1:00 PM"]
  })
}
