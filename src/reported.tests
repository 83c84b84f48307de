import ./breakup/history { hour, seen }
import ./helpers { save }

test "a history begins with the point's last older sighting that isn't withdrawn, however old" {
  var db = State {}
  save(edit db, "1", seen(2, :steady))
  save(edit db, "1", seen(2, :rising))
  save(edit db, "1", seen(1, :steady))
  save(edit db, "1", seen(3, :steady), is_withdrawn: true)
  save(edit db, "1", seen(9_001, :steady))
  save(edit db, "10", seen(4, :steady))
  expect history_of(db, "1", hour(9_000), hour(9_000)).sightings == [seen(2, :rising)]
  expect history_of(db, "2", hour(9_000), hour(9_000)).sightings.is_empty()
}
