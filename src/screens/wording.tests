// Every word that stands for a mark, in place of one, or in a notice. No list of reassuring words
// is complete, so any change has to be made here too. Ask first whether it could be read as "safe".
import test_tabs { BrowserTab, css, open_tab }
import server/scenarios
import ../../share/places { Point }
import ../../share/sightings { Ice, Water }
import ../helpers { TestRiver }
import ../main { play }
import ../points

with scenarios, test_tabs

// `words` is all that both screens say about the river. A point's also sums up each mark.
data Wording {
  reports: List<(Text, Water)>,
  ago: Duration = 0s,
  ice: Ice = :solid,
  words: List<Text>,
  summary: List<Text> = [],
}

const quiet =
  "The reports don't point to a jam at the moment. One can still form anywhere, at any time."

const too_few = "Too few points are reporting to tell where a jam may be."

const wordings: List<Wording> = [
  Wording { reports: [], words: [too_few] },
  Wording { reports: [("Aniak", :steady), ("Bethel", :rising)], words: [quiet] },
  Wording {
    reports: [
      ("Aniak", :falling), ("Kalskag", :falling), ("Bluff", :falling), ("Tuluksak", :falling),
      ("Bethel", :falling),
    ],
    ice: :gone,
    words: [quiet],
  },
  Wording {
    reports: [("Tuluksak", :rising)],
    words: [too_few, "Water is rising at Tuluksak, and there's no word from Bethel."],
  },
  Wording {
    reports: [("Aniak", :steady), ("Kalskag", :rising)],
    words: ["Water is rising at Kalskag, and there's no word from Bluff, Tuluksak, Bethel."],
  },
  Wording {
    reports: [("Kalskag", :rising), ("Tuluksak", :falling)],
    words: [
      "Possible jam Between Kalskag and Tuluksak Mile 30 to 90 · 60 mi of river",
      "Just above Kalskag Water may back up.",
      "Just below Tuluksak A surge may come if it lets go.",
      "Water is rising at Kalskag (Mar 1, 12:00 AM) and falling at Tuluksak (Mar 1, 12:00 AM).",
      "The bracket takes in 1 silent point: Bluff.",
    ],
    summary: ["Possible jam From 50 mi upstream"],
  },
  Wording {
    reports: [("Aniak", :rising), ("Bluff", :rising), ("Tuluksak", :falling)],
    words: [
      "Possible jam Between Bluff and Tuluksak Mile 50 to 90 · 40 mi of river",
      "Just above Kalskag Water may back up.",
      "Just below Tuluksak A surge may come if it lets go.",
      "Water is rising at Bluff (Mar 1, 12:00 AM) and falling at Tuluksak (Mar 1, 12:00 AM).",
      "Water is rising at Aniak, and there's no word from Kalskag.",
    ],
    summary: ["Possible jam From 50 mi upstream"],
  },
  Wording {
    reports: [("Kalskag", :rising), ("Tuluksak", :falling)],
    ago: 20h,
    words: [
      "Jam not ruled out Between Aniak and Bethel Mile 0 to 140 · 140 mi of river",
      "Just above Aniak Water may back up.",
      "Inside Kalskag, Tuluksak The jam may be on either side.",
      "Just below Bethel A surge may come if it lets go.",
      "Water was last seen rising at Kalskag and falling at Tuluksak.",
      "That has been unconfirmed since Feb 28, 4:00 PM.",
      "The bracket takes in 5 silent points: Aniak, Kalskag, Bluff, Tuluksak, Bethel.",
    ],
    summary: ["Jam not ruled out Just upstream"],
  },
]

// Everything on the screen from the end of one element to the start of another.
fn words_between(tab: BrowserTab, first: Str, last: Str) -> Text {
  [whole] = tab.texts(css("main")) else never
  rest = whole.cut_text(tab.texts(css(first))[0]).1 else never
  rest.cut_text(tab.texts(css(last))[0]).0.trim()
}

test "the river's screen and a point's say exactly these words about jams, and no others" {
  set_time_limit(120s)
  wording = each(wordings)
  play(() => {
    river = TestRiver()
    (ann, _) = river.observer("ann", wording.reports.map(it => it.0[..]))
    for (name, water) in wording.reports {
      _ = ann.send(river.report(name, wording.ice, water, wording.ago))
    }

    tab = open_tab("/")
    expect words_between(tab, "main > header", "main > section") == wording.words.join(" ")
    tab.visit("/at/{river.id("Bethel")}")
    expect words_between(tab, ".summary > div", "main > section")
      == (wording.summary + wording.words).join(" ")
  })
}

test "a mark with no settlement below it says just that" {
  play(() => {
    var river = TestRiver()
    cape = Point { name: "Cape", mile: 150, kind: :lookout }
    river.ids["Cape"] = river.cora.send(Server.points.add(cape))
    (ann, _) = river.observer("ann", ["Bethel", "Cape"])
    _ = ann.send(river.report("Bethel", :solid, :rising))
    _ = ann.send(river.report("Cape", :solid, :falling))
    expect open_tab("/").texts(css(".settlements > div"))
      == ["Just above Bethel Water may back up.", "Just below No settlement listed"]
  })
}

test "the diagram and the list of silent points have exactly these words for a mark" {
  play(() => {
    river = TestRiver()
    (ann, _) = river.observer("ann", ["Kalskag", "Tuluksak"])
    _ = ann.send(river.report("Kalskag", :solid, :rising, ago: 20h))
    _ = ann.send(river.report("Tuluksak", :solid, :falling, ago: 20h))
    tab = river.cora.open_tab("/")
    expect tab.texts(css(".key > :last-child")) == ["Breakup front Possible jam Jam not ruled out"]
    expect tab.attribute(css(".episode:not(.unconfirmed)"), "data-tip")
      == "Possible jam between Kalskag and Tuluksak"
    expect tab.attribute(css(".episode.unconfirmed"), "data-tip")
      == "Jam not ruled out between Aniak and Bethel"

    tab.visit("/people")
    expect tab.texts(css(".calls .badge")) == List.filled(5, Text("In a bracket"))
  })
}

test "with no marks, the list of whom to phone says exactly this" {
  play(() => {
    tab = TestRiver().cora.open_tab("/people")
    expect words_between(tab, "main > section h2", "main > section + section h2")
      == "No settlement is named in a mark at the moment. A jam can still form anywhere, at any time."
  })
}
