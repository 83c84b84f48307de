// Every word that "Copy as text" can copy. Before you change one, ask whether it could be read as
// "safe".
import calls { Edit }
import test_tabs { BrowserTab, css, open_blank_tab, open_tab }
import server/scenarios { becomes_true, move_clock, wait }
import ../../share/copier { Copier }
import ../../share/places { Point }
import ../../share/sightings { Water }
import ../account { sign_in_by_form, signed_in }
import ../helpers { TestRiver, WatchedRiver, lose_only, moment, set_clock }
import ../main { play }
import ../practice
import ../reports { NewReport }
import ../river

with scenarios, test_tabs

const address = "https://page.test/"

const foot = "These are people's own sightings, and not a forecast. The National Weather Service issues official flood warnings. In an emergency, call 911."

const jam_at_kalskag = """
  Kuskokwim, as of May 4, 3:04 PM Alaska time.

  Possible jam between Kalskag and Tuluksak. Just above: Kalskag. Water may back up. Just below: Tuluksak. A surge may come if it lets go.

  Aniak: unknown.
  Kalskag: ice moving, water rising, seen May 4, 2:10 PM.
  Bluff: unknown.
  Tuluksak: ice solid, water falling, seen May 4, 1:30 PM.
  Bethel: unknown.

  For the latest, see {address}

  {foot}
  """

const too_few = "Too few points are reporting to tell where a jam may be."

const silence_below_kalskag =
  "Water is rising at Kalskag, and there's no word from Bluff, Tuluksak, Bethel."

// It's 3:04 PM on May 4 in Alaska, and the river has the name that the text begins with.
fn river_on_may_4() -> WatchedRiver {
  move_clock(on_may_4("15:04") - Clock.now())
  watched = WatchedRiver()
  _ = watched.river.cora.send(Server.river.rename(Edit.of("The river", "Kuskokwim")))
  watched
}

fn on_may_4(clock: Str) -> Moment { moment("2027-05-04T{clock}:00-08:00") }

// The reports behind `jam_at_kalskag`. Returns the id of Tuluksak's, which has a note.
fn report_timed_jam(
  watched: WatchedRiver,
  at_kalskag: Str = "14:10",
  at_tuluksak: Str = "13:30",
) -> Text {
  falling = NewReport {
    point_id: watched.river.id("Tuluksak"),
    ice: :solid,
    water: :falling,
    seen_at: on_may_4(at_tuluksak),
    note: "The slough is nearly dry.",
  }

  id = watched.ann.send(Server.reports.send(falling))
  ago = Clock.now() - on_may_4(at_kalskag)
  _ = watched.ann.send(watched.river.report("Kalskag", :moving, :rising, ago))
  id
}

fn copy_from(tab: BrowserTab) -> Text {
  tab.set_clipboard("")
  tab.click("Copy as text")
  tab.copied() else never
}

fn paragraphs_from(tab: BrowserTab) -> List<Text> {
  copy_from(tab).split_text("\n\n").list().map(it => Text(it))
}

// The paragraphs between the first line and the points.
fn jams_from(tab: BrowserTab) -> List<Text> {
  all = paragraphs_from(tab)
  all[1..all.size - 3]
}

fn points_from(tab: BrowserTab) -> List<Text> {
  all = paragraphs_from(tab)
  all[all.size - 3].lines().map(it => Text(it))
}

test "a visitor copies the river, with no note, and is told so" {
  play(() => {
    _ = report_timed_jam(river_on_may_4())
    tab = open_tab("/")
    expect not tab.is_visible("Copied.")
    expect copy_from(tab) == jam_at_kalskag
    expect tab.is_visible("Copied.")
  })
}

test "after twelve hours every point is unknown, and the jam isn't ruled out" {
  play(() => {
    _ = report_timed_jam(river_on_may_4(), "03:04", "03:04")
    tab = open_tab("/")
    expect jams_from(tab) == [
      "Jam not ruled out between Aniak and Bethel. Just above: Aniak. Water may back up. Inside: Kalskag, Tuluksak. The jam may be on either side. Just below: Bethel. A surge may come if it lets go.",
    ]
    expect points_from(tab) == [
      "Aniak: unknown.", "Kalskag: unknown.", "Bluff: unknown.", "Tuluksak: unknown.",
      "Bethel: unknown.",
    ]
  })
}

test "each mark has a paragraph, which leaves out a side with no settlement" {
  play(() => {
    watched = river_on_may_4()
    watched.river.change("Aniak", Point { name: "Aniak", mile: 0, kind: :lookout })
    watched.report("Aniak", :rising)
    watched.report("Kalskag", :falling)
    watched.report("Bluff", :rising)
    watched.report("Tuluksak", :falling)
    expect jams_from(open_tab("/")) == [
      "Possible jam between Aniak and Kalskag. Just below: Kalskag. A surge may come if it lets go.",
      "Possible jam between Bluff and Tuluksak. Just above: Kalskag. Water may back up. Just below: Tuluksak. A surge may come if it lets go.",
    ]
  })
}

test "the marks go downstream, though the screen has the possible jam first" {
  play(() => {
    watched = river_on_may_4()
    watched.river.change("Bethel", Point { name: "Bethel", mile: 140, kind: :lookout })
    watched.report("Aniak", :rising, ago: 13h)
    watched.report("Kalskag", :falling, ago: 13h)
    watched.report("Bluff", :steady)
    watched.report("Tuluksak", :rising)
    watched.report("Bethel", :falling)
    tab = open_tab("/")
    expect tab.texts(css(".jam-card .kind")) == ["Possible jam", "Jam not ruled out"]
    expect jams_from(tab) == [
      "Jam not ruled out between Aniak and Bluff. Just above: Aniak. Water may back up. Inside: Kalskag. The jam may be on either side. Just below: Tuluksak. A surge may come if it lets go.",
      "Possible jam between Tuluksak and Bethel. Just above: Tuluksak. Water may back up.",
    ]
  })
}

test "the words in place of marks, and the notices, are the screen's" {
  set_time_limit(120s)
  (at_kalskag, at_tuluksak, words) = each<(Water, Water?, List<Text>)>(
    (:rising, none, [too_few, silence_below_kalskag]),
    (:rising, :steady, ["Water is rising at Kalskag, and there's no word from Bluff."]),
    (
      :steady,
      :steady,
      ["The reports don't point to a jam at the moment. One can still form anywhere, at any time."],
    ),
    (
      :rising,
      :rising,
      [
        "Water is rising at Kalskag, and there's no word from Bluff.",
        "Water is rising at Tuluksak, and there's no word from Bethel.",
      ],
    ),
  )
  play(() => {
    watched = river_on_may_4()
    watched.report("Kalskag", at_kalskag)
    if at_tuluksak is some(water) { watched.report("Tuluksak", water) }
    expect jams_from(open_tab("/")) == words
  })
}

test "a coordinator in New York, looking at last week, copies the present as it changes" {
  set_time_limit(120s)
  play(() => {
    watched = river_on_may_4()
    from_tuluksak = report_timed_jam(watched)
    tab = open_blank_tab()
    tab.set_time_zone("America/New_York")
    tab.visit("/report")
    sign_in_by_form(tab, "cora", "a-password")
    tab.click("River")
    tab.click("7 days")
    tab.click("Earlier")
    expect tab.address().contains("until=2027-04-27")
    expect copy_from(tab) == jam_at_kalskag

    watched.river.cora.send(Server.reports.withdraw(from_tuluksak))
    expect becomes_true(3s, () => tab.is_visible(too_few))
    expect jams_from(tab) == [too_few, silence_below_kalskag]
    expect points_from(tab)[3] == "Tuluksak: unknown."
  })
}

test "the device's language makes no difference" {
  set_time_limit(120s)
  language = each("en-GB", "en-CA", "th-TH")
  play(() => {
    _ = report_timed_jam(river_on_may_4())
    tab = open_blank_tab()
    tab.set_language(language)
    tab.visit("/")
    expect copy_from(tab) == jam_at_kalskag
  })
}

test "noon, midnight and winter are written in Alaska time too" {
  set_time_limit(120s)
  (at, written) = each(
    ("2027-09-30T20:00:00Z", "Sep 30, 12:00 PM"),
    ("2027-06-01T08:05:00Z", "Jun 1, 12:05 AM"),
    ("2028-01-01T08:59:00Z", "Dec 31, 11:59 PM"),
  )
  play(() => {
    set_clock(at)
    _ = TestRiver()
    expect paragraphs_from(open_tab("/"))[0] == "The river, as of {written} Alaska time."
  })
}

test "a tab or a line break in a name becomes a space, wherever the name is" {
  set_time_limit(120s)
  gap = each("\t", "\n", "\r\n", "\u{85}", "\u{2028}", "\u{0}")
  play(() => {
    watched = river_on_may_4()
    _ = watched.river.cora.send(Server.river.rename(Edit.of("Kuskokwim", "Kusko{gap}kwim")))
    watched.river.change("Kalskag", Point { name: "Kal{gap}skag", mile: 30 })
    watched.report("Aniak", :rising)
    watched.report("Kalskag", :falling)
    watched.report("Tuluksak", :rising)
    watched.river.change("Bethel", Point { name: "Beth{gap}el", mile: 140 })
    expect paragraphs_from(open_tab("/"))[..4] == [
      "Kusko kwim, as of May 4, 3:04 PM Alaska time.",
      "Possible jam between Aniak and Kal skag. Just above: Aniak. Water may back up. Just below: Kal skag. A surge may come if it lets go.",
      "Water is rising at Tuluksak, and there's no word from Beth el.",
      """
        Aniak: ice solid, water rising, seen May 4, 3:04 PM.
        Kal skag: ice solid, water falling, seen May 4, 3:04 PM.
        Bluff: unknown.
        Tuluksak: ice solid, water rising, seen May 4, 3:04 PM.
        Beth el: unknown.
        """,
    ]
  })
}

test "a page that has lost touch copies what it shows, with that time" {
  play(() => {
    watched = river_on_may_4()
    from_tuluksak = report_timed_jam(watched)
    tab = open_tab("/")
    tab.set_network(:offline)
    watched.river.cora.send(Server.reports.withdraw(from_tuluksak))
    move_clock(1h)
    expect copy_from(tab) == jam_at_kalskag
  })
}

test "the button is only on the river's screen, and only once a point is listed" {
  play(() => {
    tab = open_tab("/")
    expect not tab.is_visible("Copy as text")
    aniak = TestRiver().id("Aniak")
    expect becomes_true(3s, () => tab.is_visible("Copy as text"))
    tab.visit("/at/{aniak}")
    expect not tab.is_visible("Copy as text")
  })
}

const practice_words =
  "This is a practice. The reports are made up, and say nothing about the real river."

test "a practice's text begins by saying so, and the real river's after it doesn't" {
  set_time_limit(120s)
  play(() => {
    admin = signed_in("admin")
    admin.send(Server.practice.start())
    tab = open_tab("/")
    expect paragraphs_from(tab)[..2]
      == [practice_words, "The river, as of Mar 1, 12:00 AM Alaska time."]

    admin.send(Server.practice.end())
    _ = TestRiver()
    expect becomes_true(3s, () => tab.is_visible(too_few))
    expect paragraphs_from(tab)[0] == "The river, as of Mar 1, 12:00 AM Alaska time."
  })
}

test "a made-up jam's text says so, even if the page can't ask whether it's a practice" {
  set_time_limit(120s)
  play(() => {
    tab = open_tab("/")
    lose_only(tab, "practice/is_on", optional: true)
    signed_in("admin").send(Server.practice.start())
    expect becomes_true(1m, () => tab.count(css(".jam-card")) == 1)
    expect tab.is_visible("This is a practice.")
    expect paragraphs_from(tab)[0] == practice_words
  })
}

type RefusingCopier {}

RefusingCopier is Copier {
  fn write(self, _text: Str) -> Copier.write { :refused }
}

const shown_text = css("textarea")

test "if the browser won't copy, the page shows the same text, and doesn't say that it's copied"
    with Copier = RefusingCopier {} {
  play(() => {
    _ = report_timed_jam(river_on_may_4())
    tab = open_tab("/")
    tab.resize(360, 740)
    tab.click("Copy as text")
    expect tab.value(shown_text) == jam_at_kalskag
    expect tab.is_visible("This browser wouldn't copy. Select the text, and copy it by hand.")
    expect tab.bounding_box(css(".jam-card h2")).y < 700.0
    expect not tab.is_visible("Copied.") and not tab.overflows_horizontally(css("html"))
    tab.click("Hide the text")
    expect tab.count(shown_text) == 0
  })
}

test "the text that's shown holds still until the next press, and brings the alert once it's old"
    with Copier = RefusingCopier {} {
  set_time_limit(120s)
  play(() => {
    watched = river_on_may_4()
    from_tuluksak = report_timed_jam(watched)
    tab = open_tab("/")
    tab.click("Copy as text")
    watched.river.cora.send(Server.reports.withdraw(from_tuluksak))
    wait(4m)
    expect tab.is_visible(too_few) and tab.value(shown_text) == jam_at_kalskag
    expect tab.count(css("main .alert.warning")) == 0
    wait(70s)
    expect tab.texts(css("main .alert.warning"))
      == ["This page has had no news since May 4, 3:04 PM. The river may have changed."]

    tab.click("Copy as text")
    expect tab.value(shown_text)
      .starts_with("Kuskokwim, as of May 4, 3:09 PM Alaska time.\n\n{too_few}")
    expect tab.count(css("main .alert.warning")) == 0
  })
}

test "a press that copies takes away the text that an earlier one showed"
    with Copier = RefusingCopier {} {
  play(() => {
    _ = TestRiver()
    tab = open_tab("/")
    tab.click("Copy as text")
    expect tab.count(shown_text) == 1
    Copier.write.answer_next(:copied)
    tab.click("Copy as text")
    expect tab.is_visible("Copied.") and tab.count(shown_text) == 0
  })
}

test "a practice's text isn't left on the screen of the real river"
    with Copier = RefusingCopier {} {
  set_time_limit(120s)
  play(() => {
    admin = signed_in("admin")
    admin.send(Server.practice.start())
    tab = open_tab("/")
    tab.click("Copy as text")
    expect tab.value(shown_text).starts_with(practice_words)

    // The page never sees the river empty.
    tab.hide()
    admin.send(Server.practice.end())
    _ = TestRiver()
    tab.show()
    expect becomes_true(3s, () => tab.is_visible(too_few))
    expect tab.count(shown_text) == 0
  })
}
