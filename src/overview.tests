import server/scenarios { anonymous }
import ../share/sightings { Water }
import ./breakup/marks { describe }
import ./breakup/model { ModelReport }
import ./breakup/notices { describe_notice }
import ./helpers { WatchedRiver, point_names }
import ./main { play }
import ./reports { NewReport }

// These overlap often, and fall on both sides of the twelve hours and of the three days after them.
const hours_ago = [0, 1, 11, 12, 13, 20, 75, 83, 84, 90]

data Sent { point: u8, age: u8, water: Water, is_withdrawn: Bool }

test "warnings and notices agree with the model, with late, corrected and withdrawn reports" (
  all_sent: [Sent; 14],
) with scenarios {
  set_time_limit(120s)
  play(() => {
    WatchedRiver { river, ann, .. } = WatchedRiver()
    now = anonymous().send(Server.overview.current()).as_of
    var standing = List<ModelReport>()
    for sent in all_sent {
      (point, age) = (sent.point % point_names.size, hours_ago[sent.age % hours_ago.size])
      id = ann.send(Server.reports.send(NewReport {
        point_id: river.id(point_names[point]),
        ice: :moving,
        water: sent.water,
        seen_at: now - 1h * age,
      }))

      if sent.is_withdrawn {
        ann.send(Server.reports.withdraw(id))
      } else {
        standing.push(ModelReport { point, hour: 100 - age, water: sent.water })
      }

      shown = anonymous().send(Server.overview.current())
      expect shown.notices.map(describe_notice) == model.notices_at(standing, point_names.size, 100)
      expect shown.warnings.map(it => describe(it.mark)).sorted()
        == model.hourly_marks(standing, point_names.size, 100)[100]
    }
  })
}
