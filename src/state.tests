// These tests break each rule in `State.rules` on purpose. The mutations never do, so nothing else
// would notice if a rule were weakened or removed.

fn sample_state() -> State {
  var sample = State {}
  sample.points.insert("aniak", SavedPoint { point: Point { name: "Aniak", mile: 10 } })
  sample.points.insert("bethel", SavedPoint { point: Point { name: "Bethel", mile: 20 } })
  sample
}

// Returns the name of the rule that stops this edit, or none if it's allowed. Cora is the only
// coordinator.
fn broken_by(user_id: Str, make_edit: fn(edit State)) -> Text? {
  role: Role = if user_id == "cora" { :coordinator } else { :observer }
  before = sample_state()
  var after = copy before, tx = saved_state.fake_tx(user_id, Moment.epoch(), role.rank())
  make_edit(edit after)
  saved_state.run_rules(before, after, edit tx)
  tx.broken_rule.map(rule => "{rule.text()}")
}

test "only a coordinator sets someone else's name" {
  expect broken_by(each("ann", "cora"), db => db.names.put("ann", "Ann")) is none
  expect broken_by("bo", db => db.names.put("ann", "Ann"))
    == "only a coordinator sets someone else's name"
}

test "only a coordinator sets up the river" {
  (id, point) = (each("bethel", "new"), SavedPoint { point: Point { name: "Akiak", mile: 15 } })
  rule = "only a coordinator sets up the river"
  expect broken_by("cora", db => db.points.put(id, point)) is none
  expect broken_by("ann", db => db.points.put(id, point)) == rule
  expect broken_by("ann", db => db.points.remove("bethel")) == rule
  expect broken_by("ann", db => { db.river_name = "Yukon" }) == rule
}

test "an observer can't assign themselves" {
  assigning = broken_by("ann", db => {
    _ = db.points.update("bethel", saved => saved.observer_ids.push("ann"))
  })

  expect assigning == "only a coordinator sets up the river"
}
