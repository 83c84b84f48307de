import ./breakup/history { hour, seen }

// Saves a report straight into the table, with an id that sorts after the earlier ones.
pub fn save(edit db: State, point_id: Str, sighting: Sighting, is_withdrawn: Bool = false) {
  db.reports.insert(db.reports.size().zero_pad(4), Report {
    point_id,
    sighting,
    note: "",
    author_id: "ann",
    received_at: sighting.seen_at,
    is_withdrawn,
  })
}

test "a history begins with the point's last older sighting that isn't withdrawn, however old" {
  var db = State {}
  save(edit db, "1", seen(2, :steady))
  save(edit db, "1", seen(2, :rising))
  save(edit db, "1", seen(1, :steady))
  save(edit db, "1", seen(3, :steady), is_withdrawn: true)
  save(edit db, "1", seen(9_001, :steady))
  save(edit db, "10", seen(4, :steady))
  expect history_of(db, "1", hour(9_000), hour(9_000)).sightings == [seen(2, :rising)]
  expect history_of(db, "2", hour(9_000), hour(9_000)).sightings.is_empty()
}
