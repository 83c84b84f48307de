import calls { ExportCall, Seen }
import tasks
import server/scenarios { TestClient, anonymous, kill, move_clock, start }
import ./account { joined }
import ./assignments
import ./helpers { TestRiver }
import ./main { play }

with scenarios

fn whole_log(client: TestClient) -> List<LogEntry> {
  client.send(Server.reports.log(none, Query {})).rows
}

test "only a point's own observers report for it" {
  play(() => {
    river = TestRiver()
    (ann, ann_id) = river.observer("ann", ["Aniak"])
    at_aniak = river.report("Aniak", :solid, :steady)
    expect anonymous().send(at_aniak) fails e and e.kind is :signed_out
    for other in [joined("mal"), river.observer("bo", ["Bethel"]).0, river.cora] {
      expect other.send(at_aniak) fails e and e.message.starts_with("You aren't assigned")
    }

    _ = ann.send(at_aniak)
    river.cora.send(Server.assignments.remove(river.id("Aniak"), ann_id))
    expect ann.send(at_aniak) fails e and e.kind is :forbidden
    expect whole_log(ann).size == 1
  })
}

test "the log goes by when the river was seen, and then by when the report came" {
  play(() => {
    river = TestRiver()
    (ann, _) = river.observer("ann", ["Aniak", "Bethel"])
    latest = ann.send(river.report("Aniak", :gone, :falling, ago: 1h))
    earliest = ann.send(river.report("Aniak", :solid, :steady, ago: 9h))
    elsewhere = ann.send(river.report("Bethel", :solid, :steady, ago: 5h))
    correction = ann.send(river.report("Aniak", :solid, :rising, ago: 9h))
    expect whole_log(anonymous()).map(it => it.id) == [latest, elsewhere, correction, earliest]

    at_aniak = ann.send(Server.reports.log(river.id("Aniak"), Query { page: 2, page_size: 2 }))
    expect at_aniak.total == 3 and at_aniak.rows.map(it => it.id) == [earliest]
  })
}

test "a sighting can't be in the future, or over a week old" {
  play(() => {
    river = TestRiver()
    (ann, _) = river.observer("ann", ["Aniak"])
    expect ann.send(river.report("Aniak", :gone, :steady, ago: -1m)) fails e
      and e.message.contains("hasn't come yet")
    expect ann.send(river.report("Aniak", :gone, :steady, ago: 169h)) fails e
      and e.message.contains("more than a week")
    _ = ann.send(river.report("Aniak", :gone, :steady, ago: 167h))
  })
}

fn keyed(river: TestRiver, water: Water, key: SightingKey) -> ExportCall<Text> {
  Server.reports.send(NewReport { point_id: river.id("Aniak"), ice: :moving, water }, key)
}

test "tries at one sighting save one report, at once, after a restart, or once it's withdrawn" {
  play(() => {
    river = TestRiver()
    (ann, _) = river.observer("ann", ["Aniak"])
    call = keyed(river, :rising, "first")
    _ = tasks.map_index(5, _ => ann.post_call(call))
    kill()
    start([])
    move_clock(30h)
    id = ann.send(call)
    ann.send(Server.reports.withdraw(id))
    expect ann.send(call) == id
    expect whole_log(ann).map(it => (it.id, it.is_withdrawn)) == [(id, true)]
  })
}

test "another key, another observer or a correction isn't a repeat, even if it goes back" {
  play(() => {
    river = TestRiver()
    (ann, bo) = (river.observer("ann", ["Aniak"]).0, river.observer("bo", ["Aniak"]).0)
    _ = ann.send(keyed(river, :rising, "first"))
    _ = ann.send(keyed(river, :rising, "second"))
    _ = bo.send(keyed(river, :rising, "first"))
    _ = ann.send(keyed(river, :steady, "first"))
    _ = ann.send(keyed(river, :rising, "first"))
    expect whole_log(ann).map(it => it.sighting.water)
      == [:rising, :steady, :rising, :rising, :rising]
  })
}

test "the report that reached the limit can be tried again, and isn't said to be refused" {
  play(() => {
    river = TestRiver()
    (ann, _) = river.observer("ann", ["Aniak"])
    ids = List.filled_by(150, i => ann.send(keyed(river, :rising, "{i}")))
    expect ann.send(keyed(river, :rising, "149")) == ids[149]
    expect ann.send(keyed(river, :rising, "150")) fails e and e.message == over_the_limit
  })
}

pub const over_the_limit = "You've sent 150 reports for this point in 24 hours. Call a coordinator."

test "one person may send 150 reports for one point in any 24 hours" {
  set_time_limit(120s)
  play(() => {
    river = TestRiver()
    (ann, _) = river.observer("ann", ["Kalskag", "Tuluksak"])
    (bo, _) = river.observer("bo", ["Kalskag"])
    at_kalskag = river.report("Kalskag", :solid, :steady)
    first = ann.send(at_kalskag)
    move_clock(1h)
    for _ in 0..149 { _ = ann.send(at_kalskag) }
    ann.send(Server.reports.withdraw(first))
    expect ann.send(at_kalskag) fails e and e.message == over_the_limit
    expect ann.send(river.report("Kalskag", :solid, :steady, ago: 72h)) fails e
      and e.message == over_the_limit
    kill()
    start([])
    expect ann.send(at_kalskag) fails e and e.message == over_the_limit
    _ = ann.send(river.report("Tuluksak", :solid, :steady))
    _ = bo.send(at_kalskag)

    move_clock(23h - 1m)
    expect ann.send(at_kalskag) fails e and e.message == over_the_limit
    move_clock(2m)
    _ = ann.send(at_kalskag)
    expect ann.send(at_kalskag) fails e and e.message == over_the_limit
  })
}

test "reports that come at once, or were seen days ago, can't pass the limit or use up another's" {
  set_time_limit(120s)
  play(() => {
    river = TestRiver()
    observers = [river.observer("ann", ["Aniak"]).0, river.observer("bo", ["Aniak"]).0]
    late = river.report("Aniak", :solid, :steady, ago: 72h)
    for _ in 0..148 { _ = observers[0].send(late) }
    replies = tasks.map_index(8, i => (i % 2, observers[i % 2].post_call(late).status()))
    expect replies.count(it => it == (0, 200)) == 2 and replies.count(it => it == (1, 200)) == 4
    expect anonymous().send(Server.reports.log(none, Query {})).total == 154
  })
}

test "the log offers to withdraw just what the server would" {
  play(() => {
    river = TestRiver()
    ((ann, ann_id), (bo, _)) = (river.observer("ann", ["Aniak"]), river.observer("bo", ["Aniak"]))
    for (client, may) in [(ann, true), (bo, false), (river.cora, true)] {
      id = ann.send(river.report("Aniak", :solid, :steady))
      expect whole_log(client)[0].may_withdraw == may
      expect (client.send(Server.reports.withdraw(id)) fails e and e.kind is :forbidden) != may
      expect whole_log(client)[0].is_withdrawn == may
    }

    last = ann.send(river.report("Aniak", :solid, :steady))
    river.cora.send(Server.assignments.remove(river.id("Aniak"), ann_id))
    expect not whole_log(ann)[0].may_withdraw
    expect ann.send(Server.reports.withdraw(last)) fails e
      and e.message.contains("no longer assigned")
  })
}

test "a point that has reports can't be removed" {
  play(() => {
    river = TestRiver()
    (ann, _) = river.observer("ann", ["Aniak"])
    seen = Seen.of(river.listed("Aniak"))
    _ = ann.send(river.report("Aniak", :solid, :steady))
    expect river.cora.send(Server.points.remove(seen)) fails e and e.message.contains("has reports")
  })
}

test "a report is saved once, even if the server crashes or its disk fails" {
  set_time_limit(120s)
  play(() => {
    river = TestRiver()
    ann = river.observer("ann", ["Aniak"]).0.with_header("idempotency-key", "first-report")
    _ = simulate(() => ann.post_call(river.report("Aniak", :solid, :rising)))
    _ = ann.send(river.report("Aniak", :solid, :rising))
    kill()
    start([])
    expect whole_log(anonymous()).size == 1
  })
}
