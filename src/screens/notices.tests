// Rising water above silence.
import test_tabs { BrowserTab, css, open_tab }
import server/scenarios { becomes_true }
import ../helpers { TestRiver }
import ../main { play }

with scenarios, test_tabs

const to_the_end = "Water is rising at Kalskag, and there's no word from Bluff, Tuluksak, Bethel."

fn headlines(tab: BrowserTab) -> List<Text> {
  tab.texts(css(".jam-card :is(.kind, h2), .silence-notice, .no-marks"))
}

test "a notice names the silent points below rising water, until a mark takes its place" {
  is_at_bethel = each(false, true)
  play(() => {
    river = TestRiver()
    (ann, _) = river.observer("ann", ["Aniak", "Kalskag", "Tuluksak"])
    _ = ann.send(river.report("Aniak", :solid, :steady))
    _ = ann.send(river.report("Kalskag", :solid, :rising))
    tab = open_tab(if is_at_bethel { "/at/{river.id("Bethel")}" } else { "/" })
    expect headlines(tab) == [to_the_end] and tab.count(css(".episode")) == 0

    _ = ann.send(river.report("Tuluksak", :solid, :steady))
    expect becomes_true(
      3s,
      () => headlines(tab) == ["Water is rising at Kalskag, and there's no word from Bluff."],
    )

    _ = ann.send(river.report("Tuluksak", :solid, :falling))
    expect becomes_true(
      3s,
      () => headlines(tab) == ["Possible jam", "Between Kalskag and Tuluksak"],
    )
  })
}

test "a notice doesn't hide that too few points are reporting" {
  play(() => {
    river = TestRiver()
    _ = river.observer("ann", ["Kalskag"]).0.send(river.report("Kalskag", :solid, :rising))
    expect headlines(open_tab("/"))
      == ["Too few points are reporting to tell where a jam may be.", to_the_end]
  })
}

test "notices go beneath a mark, even from upstream of it" {
  play(() => {
    river = TestRiver()
    (ann, _) = river.observer("ann", ["Aniak", "Bluff", "Tuluksak"])
    _ = ann.send(river.report("Aniak", :solid, :rising))
    _ = ann.send(river.report("Bluff", :solid, :rising))
    tab = open_tab("/")
    first = "Water is rising at Aniak, and there's no word from Kalskag."
    expect headlines(tab)
      == [first, "Water is rising at Bluff, and there's no word from Tuluksak, Bethel."]

    _ = ann.send(river.report("Tuluksak", :solid, :falling))
    expect becomes_true(
      3s,
      () => headlines(tab) == ["Possible jam", "Between Bluff and Tuluksak", first],
    )
  })
}

test "rising water at the last point has no notice" {
  play(() => {
    river = TestRiver()
    (ann, _) = river.observer("ann", ["Aniak", "Bethel"])
    _ = ann.send(river.report("Aniak", :solid, :steady))
    _ = ann.send(river.report("Bethel", :solid, :rising))
    expect headlines(open_tab("/")) == [
      "The reports don't point to a jam at the moment. One can still form anywhere, at any time.",
    ]
  })
}
