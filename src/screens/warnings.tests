import tasks
import test_tabs { css, open_tab }
import server/scenarios { becomes_true }
import ../helpers { TestRiver }
import ../main { play }
import ../reports

with scenarios, test_tabs

test "two observers report at once, and a visitor's open page marks the jam between them" {
  play(() => {
    river = TestRiver()
    turns = [
      (river.observer("ann", ["Bluff"]).0, river.report("Bluff", :moving, :rising, ago: 1h)),
      (river.observer("bo", ["Tuluksak"]).0, river.report("Tuluksak", :solid, :falling)),
    ]
    tab = open_tab("/")
    _ = tasks.map_index(turns.size, i => turns[i].0.post_call(turns[i].1))
    expect becomes_true(3s, () => tab.is_visible("Between Bluff and Tuluksak"))
    expect tab.is_visible("Mile 50 to 90 · 40 mi of river")
    expect tab.texts(css(".jam-card dt, .jam-card .names"))
      == ["Just above", "Kalskag", "Just below", "Tuluksak"]
    expect tab.texts(css(".reason"))
      == ["Water is rising at Bluff (Feb 28, 11:00 PM) and falling at Tuluksak (Mar 1, 12:00 AM)."]
  })
}

test "silent points widen a bracket, a report narrows it, and withdrawing that widens it again" {
  play(() => {
    river = TestRiver()
    (ann, _) = river.observer("ann", ["Kalskag", "Tuluksak", "Bethel"])
    _ = ann.send(river.report("Kalskag", :moving, :rising))
    _ = ann.send(river.report("Tuluksak", :solid, :steady, ago: 12h))
    _ = ann.send(river.report("Bethel", :solid, :falling))
    tab = open_tab("/")
    expect tab.texts(css(".jam-card h2")) == ["Between Kalskag and Bethel"]
    expect tab.texts(css(".jam-card dt, .jam-card .names"))
      == ["Just above", "Kalskag", "Inside", "Tuluksak", "Just below", "Bethel"]
    expect tab.has_text(css(".reason"), "takes in 2 silent points: Bluff, Tuluksak.")

    id = ann.send(river.report("Tuluksak", :solid, :rising))
    expect becomes_true(3s, () => tab.texts(css(".jam-card h2")) == ["Between Tuluksak and Bethel"])
    ann.send(Server.reports.withdraw(id))
    expect becomes_true(3s, () => tab.texts(css(".jam-card h2")) == ["Between Kalskag and Bethel"])
  })
}

test "a mark outlasts its observer's silence, until they report again" {
  play(() => {
    river = TestRiver()
    (ann, _) = river.observer("ann", ["Aniak", "Kalskag", "Bluff"])
    _ = ann.send(river.report("Kalskag", :moving, :rising, ago: 40h))
    for ago in [40h, 20h, 1h] { _ = ann.send(river.report("Bluff", :solid, :falling, ago)) }
    _ = ann.send(river.report("Aniak", :gone, :steady))
    tab = open_tab("/")
    expect tab.texts(css(".jam-card .kind, .jam-card h2"))
      == ["Jam not ruled out", "Between Aniak and Bluff"]
    expect tab.texts(css(".jam-card .names")) == ["Aniak", "Kalskag", "Tuluksak"]
    expect tab.has_text(
      css(".reason"),
      "rising at Kalskag and falling at Bluff. That has been unconfirmed since Feb 27, 8:00 PM.",
    )

    _ = ann.send(river.report("Kalskag", :gone, :falling))
    expect becomes_true(3s, () => tab.count(css(".jam-card")) == 0)
  })
}

test "a river that's hardly watched isn't passed off as a quiet one" {
  play(() => {
    river = TestRiver()
    _ = river.observer("ann", ["Aniak"]).0.send(river.report("Aniak", :moving, :rising))
    expect open_tab("/").is_visible("Too few points are reporting to tell where a jam may be.")
  })
}
