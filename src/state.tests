// These tests break each rule in `State.rules` on purpose. The mutations never do, so nothing else
// would notice if a rule were weakened or removed.

// Ann and Bo watch Aniak. Ann has reported there, and also at Bethel before she was taken off it.
// Bo follows Aniak.
fn sample_state() -> State {
  var sample = State {}
  aniak = Point { name: "Aniak", mile: 10 }
  sample.points.insert("aniak", SavedPoint { point: aniak, observer_ids: ["ann", "bo"] })
  sample.points.insert("bethel", SavedPoint { point: Point { name: "Bethel", mile: 20 } })
  sample.reports.insert("1", report_by("ann", "aniak"))
  sample.reports.insert("2", report_by("ann", "bethel"))
  sample.follows.insert(("aniak", "bo"), Follow {})
  sample
}

fn report_by(author_id: Str, point_id: Str, seen_at: Moment = Moment.epoch()) -> Report {
  sighting = Sighting { seen_at, ice: :solid, water: :steady }
  Report { point_id, sighting, note: "", author_id, received_at: Moment.epoch() }
}

fn withdraw(edit db: State, id: Str) {
  _ = db.reports.update(id, report => { report.is_withdrawn = true })
}

// Returns the name of the rule that stops this edit, or none if it's allowed. Cora is the only
// coordinator.
fn broken_by(user_id: Str, is_practice: Bool = false, make_edit: fn(edit State)) -> Text? {
  role: Role = if user_id == "cora" { :coordinator } else { :observer }
  before = State { ..sample_state(), is_practice }
  var after = copy before, tx = saved_state.fake_tx(user_id, Moment.epoch(), role.rank())
  make_edit(edit after)
  saved_state.run_rules(before, after, edit tx)
  tx.broken_rule.map(rule => "{rule.text()}")
}

test "only a coordinator sets someone else's name" {
  expect broken_by(each("ann", "cora"), db => db.names.put("ann", "Ann")) is none
  expect broken_by("bo", db => db.names.put("ann", "Ann"))
    == "only a coordinator sets someone else's name"
}

test "only a coordinator sets up the river" {
  (id, point) = (each("bethel", "new"), SavedPoint { point: Point { name: "Akiak", mile: 15 } })
  rule = "only a coordinator sets up the river"
  expect broken_by("cora", db => db.points.put(id, point)) is none
  expect broken_by("ann", db => db.points.put(id, point)) == rule
  expect broken_by("ann", db => db.points.remove("bethel")) == rule
  expect broken_by("ann", db => { db.river_name = "Yukon" }) == rule
}

test "an observer can't assign themselves" {
  assigning = broken_by("ann", db => {
    _ = db.points.update("bethel", saved => saved.observer_ids.push("ann"))
  })

  expect assigning == "only a coordinator sets up the river"
}

test "observers report as themselves, at their own points" {
  rule = "observers report as themselves, at their own points"
  expect broken_by("ann", db => db.reports.put("3", report_by("ann", "aniak"))) is none
  expect broken_by("ann", db => db.reports.put("3", report_by("ann", "bethel"))) == rule
  expect broken_by("cora", db => db.reports.put("3", report_by("cora", "aniak"))) == rule
  expect broken_by(each("bo", "cora"), db => db.reports.put("3", report_by("ann", "aniak"))) == rule
}

test "nobody reports what they haven't seen yet" {
  early = report_by("ann", "aniak", Moment.epoch() + 1s)
  expect broken_by("ann", db => db.reports.put("3", early))
    == "nobody reports what they haven't seen yet"
}

test "a report is never edited or erased" {
  (user_id, rule) = (each("ann", "cora"), "a report is never edited or erased")
  edited = report_by("ann", "aniak", Moment.epoch() - 1h)
  expect broken_by(user_id, db => db.reports.put("1", edited)) == rule
  expect broken_by(user_id, db => db.reports.remove("1")) == rule
}

test "only its observer or a coordinator withdraws a report" {
  rule = "only its observer or a coordinator withdraws a report"
  expect broken_by(each("ann", "cora"), db => withdraw(edit db, "1")) is none
  expect broken_by("bo", db => withdraw(edit db, "1")) == rule
  expect broken_by("ann", db => withdraw(edit db, "2")) == rule
}

test "every report's point is listed" {
  expect broken_by("cora", db => db.points.remove("aniak")) == "every report's point is listed"
}

test "made-up reports never mix with real ones" {
  rule = "made-up reports never mix with real ones"
  expect broken_by("cora", db => { db.is_practice = true }) == rule
  expect broken_by("cora", is_practice: true, db => { db.is_practice = false }) == rule
}

test "only its owner sets a phone number" {
  rule = "only its owner sets a phone number"
  expect broken_by("ann", db => db.phones.put("ann", Private("ann", Phone("555")))) is none
  expect broken_by("cora", db => db.phones.put("ann", Private("cora", Phone("555")))) == rule
  expect broken_by("ann", db => db.phones.put("ann", Private("bo", Phone("555")))) == rule
}

test "nobody follows or stops for anyone else" {
  (other, rule) = (each("ann", "cora", ""), "nobody follows or stops for anyone else")
  expect broken_by("bo", db => db.follows.put(("bethel", "bo"), Follow {})) is none
  expect broken_by("bo", db => db.follows.remove(("aniak", "bo"))) is none
  expect broken_by(other, db => db.follows.put(("bethel", "bo"), Follow {})) == rule
  expect broken_by(other, db => db.follows.remove(("aniak", "bo"))) == rule
}

test "only settlements are followed" {
  rule = "only settlements are followed"
  lookout = SavedPoint { point: Point { name: "Aniak", mile: 10, kind: :lookout } }
  expect broken_by("bo", db => db.follows.put(("nowhere", "bo"), Follow {})) == rule
  expect broken_by("cora", db => db.points.put("aniak", lookout)) == rule
}
