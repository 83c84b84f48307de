// No stretch is ever labeled safe, by a word or by a color.
import test_tabs { BrowserTab, css, open_tab }
import server/scenarios { TestClient, anonymous }
import ../../share/sightings { Water }
import ../account { signed_in }
import ../helpers { TestRiver, WatchedRiver, point_names }
import ../main { play }
import ../overview
import ../people { invited }
import ../reports { NewReport }

const reassurances: List<Text> = [
  "safe", "clear", "normal", "no jam", "no risk", "low risk", "no danger", "no flood", "no threat",
]

fn expect_no_reassurance(tab: BrowserTab) {
  shown = "{tab.title()} {tab.screen()}".lower_ascii()
  expect reassurances.filter(word => shown.contains(word)) == []
}

fn read_every_screen(observer: TestClient, coordinator: TestClient) {
  listed = anonymous().send(Server.overview.current()).points
  places = listed.map(it => "/at/{it.id}")
  common: List<Text> = ["/", "/log", "/report", "/account"]
  for (client, addresses) in [
    (anonymous(), common + places),
    (observer, common),
    (coordinator, common + ["/points", "/people"]),
  ] {
    tab = client.open_tab("/")
    for address in addresses {
      if address != "/" { tab.visit(address) }
      expect_no_reassurance(tab)
    }

    tab.close()
  }
}

test "even with the ice gone and the water falling everywhere, nothing is called safe"
    with scenarios, test_tabs {
  set_time_limit(3m)
  play(() => {
    WatchedRiver { river, ann, .. } = WatchedRiver()
    for name in point_names { _ = ann.send(river.report(name, :gone, :falling)) }
    expect open_tab("/").has_text(css(".no-marks"), "One can still form anywhere, at any time.")
    read_every_screen(ann, river.cora)
  })
}

test "nothing is called safe beside a mark, or once it has gone" with scenarios, test_tabs {
  set_time_limit(3m)
  (ago, since_then, headline) = each<(Duration, Water?, Str)>(
    (1h, none, "Possible jam"),
    (20h, none, "Jam not ruled out"),
    (90h, none, "Too few points are reporting"),
    (1h, some(Water.falling), "One can still form anywhere, at any time."),
  )
  play(() => {
    river = TestRiver()
    (ann, _) = river.observer("ann", ["Kalskag", "Tuluksak"])
    _ = ann.send(river.report("Kalskag", :moving, :rising, ago))
    _ = ann.send(river.report("Tuluksak", :solid, :falling, ago))
    if since_then is some(water) { _ = ann.send(river.report("Kalskag", :gone, water)) }
    ann.send(Server.reports.withdraw(ann.send(river.report("Tuluksak", :gone, :steady))))
    tab = open_tab("/")
    expect tab.has_text(css(".jam-card, .no-marks"), headline)
      and tab.has_text(css("tr"), "Unknown")
    read_every_screen(ann, river.cora)
  })
}

test "nothing is called safe on a river with no points" with scenarios, test_tabs {
  set_time_limit(3m)
  play(() => read_every_screen(invited("ann").0, signed_in("admin")))
}

test "a note that calls the river safe shows only in quotes, in a table of reports"
    with scenarios, test_tabs {
  play(() => {
    river = TestRiver()
    (ann, _) = river.observer("ann", ["Kalskag", "Tuluksak"])
    (point_id, note) = (river.id("Kalskag"), "Safe to cross")
    _ = ann.send(Server.reports.send(NewReport { point_id, ice: :solid, water: :rising, note }))
    _ = ann.send(river.report("Tuluksak", :solid, :falling))
    tab = open_tab("/")
    expect tab.is_visible("Between Kalskag and Tuluksak") and not tab.received_text().contains(note)
    for address in ["/log", "/at/{point_id}"] {
      tab.visit(address)
      expect tab.texts(css("td q")) == [note]
      expect tab.screen().lower_ascii().split_text("safe").list().size == 2
    }
  })
}

// The scenes can't open every dialog, tooltip and refusal, or a screen that's added later. So these
// read the source too.
const page_files = embed "../../site/src/"
const shared_files = embed "../../share/"
const style_sheet: [u8] = embed "../../site/style.css"

// Its lines in lower case, apart from comments.
fn page_source() -> List<Text> {
  var lines = List<Text>()
  for bytes in page_files.map(it => it.1) + shared_files.map(it => it.1) + [style_sheet] {
    for line in bytes.utf8_lossy().lower_ascii().lines() {
      if not line.trim().starts_with("//") and not line.trim().starts_with("/*") {
        lines.push(line)
      }
    }
  }

  lines
}

test "no text in the page's source is a reassurance" {
  quoted = page_source().filter_map(line => line.cut('"').1.map(it => Text(it)))
  expect quoted.any(text => text.contains("jam not ruled out"))
  expect quoted.filter(text => reassurances.any(word => text.contains(word))) == []
}

test "no color in the page's source is green" {
  expect page_source().any(line => line.contains("--jam: "))
  expect page_source().filter(line => has_green(line)) == []
}

// "success" is the green in Stet's look. This can only judge a color that's in hex, so it takes the
// other notations for green too.
fn has_green(line: Str) -> Bool {
  names: [Str] = ["green", "lime", "success", "rgb(", "rgba(", "hsl(", "hsla(", "lch(", "lab("]
  names.any(name => line.contains(name)) or line.split('#').list()[1..].any(it => is_green(it))
}

fn is_green(after_hash: Str) -> Bool {
  digits = after_hash.bytes[..after_hash.bytes.skip(0, ascii_set("0123456789abcdef"))]
  if digits.size is not 3 | 4 | 6 | 8 { return false }
  [red, green, blue, ..] = digits.chunks(digits.size / 3).list() else never
  green > red and green > blue
}

test has_green {
  "color: light-dark(#d92d20, #16a34a)" => true
  "fill: #0a0"                          => true
  `<span class="badge success">`        => true
  "color: #67b3dd; fill: #fff"          => false
}
