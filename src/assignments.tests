import calls { Seen }
import tasks
import test_tabs { in_row, role }
import server/scenarios { wait }
import ../share/places { Point }
import ./account { signed_in }
import ./helpers { TestRiver, lose_only }
import ./main { play }
import ./people { invited }
import ./points

with scenarios

fn observers_at_aniak(river: TestRiver) -> List<Text> {
  copy river.cora.send(Server.assignments.list()).rows[0].observer_ids
}

test "a coordinator assigns an observer, and takes them off again" with test_tabs {
  play(() => {
    (river, (_, ann_id)) = (TestRiver(), invited("ann"))
    tab = river.cora.open_tab("/points")
    tab.type("Observers at Aniak", "ann")
    tab.click(role(:option, "ann (ann@example.com)"))
    expect observers_at_aniak(river) == [ann_id]
    tab.press_in("Observers at Aniak", "backspace")
    expect observers_at_aniak(river).is_empty()
  })
}

test "picking or removing Ann leaves Bo assigned, though the field has never heard of him"
    with test_tabs {
  set_time_limit(120s)
  play(() => {
    (river, (_, ann_id)) = (TestRiver(), invited("ann"))
    tab = river.cora.open_tab("/points")
    lose_only(tab, "people/list")
    (bo, bo_id) = river.observer("bo", ["Aniak"])
    wait(10s)
    tab.type("Observers at Aniak", "ann")
    tab.click(role(:option, "ann (ann@example.com)"))
    wait(10s)
    expect observers_at_aniak(river) == [bo_id, ann_id]

    tab.click("Remove: ann (ann@example.com)")
    wait(10s)
    expect observers_at_aniak(river) == [bo_id]
    _ = bo.send(river.report("Aniak", :solid, :steady))
  })
}

// Each point's name with each of its observers' ids.
fn all_assignments(river: TestRiver) -> List<(Text, Text)> {
  listed = river.cora.send(Server.assignments.list()).rows
  listed.flat_map(row => row.observer_ids.map(id => (Text(row.point.name), copy id))).sorted()
}

type Elsewhere = newcomer_assigned | member_assigned | observer_removed | observer_disabled

test "however old the screen is, a pick or a removal changes that one assignment" with test_tabs {
  set_time_limit(120s)
  (lost, elsewhere) = (each<Str?>(none, "people/list", "assignments/list"), each(Elsewhere.all))
  play(() => {
    (river, ann_id, bo_id) = (TestRiver(), invited("ann").1, invited("bo").1)
    (di_id, ed_id) =
      (river.observer("di", ["Aniak", "Bethel"]).1, river.observer("ed", ["Aniak"]).1)
    tab = river.cora.open_tab("/points")
    if lost is some(query) { lose_only(tab, query) }
    match elsewhere {
      :newcomer_assigned => _ = river.observer("flo", ["Aniak", "Bethel"])
      :member_assigned => river.cora.send(Server.assignments.add(river.id("Aniak"), bo_id))
      :observer_removed => river.cora.send(Server.assignments.remove(river.id("Aniak"), ed_id))
      :observer_disabled => river.cora.send(Server.people.set_disabled(ed_id, true))
    }

    wait(10s)
    with_ann = (all_assignments(river) + [("Aniak", ann_id)]).sorted()
    tab.type("Observers at Aniak", "ann")
    tab.click(role(:option, "ann (ann@example.com)"))
    wait(10s)
    expect all_assignments(river) == with_ann

    tab.press("escape")
    tab.click(in_row("Aniak", "Remove: di (di@example.com)"))
    wait(10s)
    expect all_assignments(river) == with_ann.filter(it => it != ("Aniak", di_id))
  })
}

test "coordinators who assign at the same time lose nobody, and list nobody twice" {
  play(() => {
    (river, admin) = (TestRiver(), signed_in("admin"))
    (ann_id, bo_id) = (invited("ann").1, invited("bo").1)
    turns = [(river.cora, ann_id), (admin, bo_id), (admin, ann_id)]
    _ = tasks.map_index(
      turns.size,
      i => turns[i].0.post_call(Server.assignments.add(river.id("Aniak"), turns[i].1)),
    )
    expect observers_at_aniak(river).sorted() == [ann_id, bo_id].sorted()
  })
}

test "an observer can't assign anyone, or see who is assigned" {
  play(() => {
    river = TestRiver()
    (ann, id) = river.observer("ann", ["Aniak"])
    expect ann.send(Server.assignments.add(river.id("Bethel"), id)) fails e and e.kind is :forbidden
    expect ann.send(Server.assignments.remove(river.id("Aniak"), id)) fails e
      and e.kind is :forbidden
    expect ann.send(Server.assignments.list()) fails e and e.kind is :forbidden
  })
}

test "a withdrawn invitation ends its assignments, and only a working account gets new ones" {
  play(() => {
    river = TestRiver()
    (cora, aniak) = (river.cora, river.id("Aniak"))
    cora.send(Server.people.invite("di", "di@example.com", :observer))
    di = copy (cora.send(Server.people.list()).first_where(it => it.is_invited) else never)
    cora.send(Server.assignments.add(aniak, di.id))
    cora.send(Server.people.withdraw(di.id))
    expect observers_at_aniak(river).is_empty()
    expect cora.send(Server.assignments.add(aniak, di.id)) fails e
      and e.message == "That person has no account."

    (_, bo_id) = invited("bo")
    cora.send(Server.people.set_disabled(bo_id, true))
    expect cora.send(Server.assignments.add(aniak, bo_id)) fails e
      and e.message == "That person's account is disabled."
  })
}

test "editing a point, or removing another point or an invitation, takes nobody else off" {
  play(() => {
    river = TestRiver()
    (cora, (_, ann_id)) = (river.cora, river.observer("ann", ["Aniak", "Bethel"]))
    cora.send(Server.people.invite("di", "di@example.com", :observer))
    di = copy (cora.send(Server.people.list()).first_where(it => it.is_invited) else never)
    cora.send(Server.assignments.add(river.id("Aniak"), di.id))
    cora.send(Server.people.withdraw(di.id))
    river.change("Aniak", Point { name: "Old Aniak", mile: 5, kind: :lookout })
    cora.send(Server.points.remove(Seen.of(river.listed("Bluff"))))
    expect all_assignments(river) == [("Bethel", ann_id), ("Old Aniak", ann_id)]
  })
}
