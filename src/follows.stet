// Following a settlement, so as to be mailed about it.
import calls
import server/backend { After, Tx, User }
import ../share/places { PointList }
import ./account_mail
import ./points
import ./state { Follow, State }

// What this person follows, going downstream, or none for a visitor.
export query mine(user: User?, db: State) -> PointList? by anyone {
  claim succeeds and (result is none) == (user is none)
  claim if succeeds and user is some(asker) and result is some(listed) {
    every id: Text {
      (any it in listed.points { it.id == id })
        == (db.points.row(id) is not none and db.follows.row((id, asker.id)) is not none)
    }
  }

  claim if succeeds and result is some(listed) { listed.is_practice == db.is_practice }

  known = try user
  PointList {
    is_practice: db.is_practice,
    points: points.in_order(db).filter(listed => db.follows.has((listed.id, known.id))),
  }
}

// Checking the mail settings needs a port, so NewFollow's `save` is the transaction.
export mutation start(_: User, point_id: Text) -> After<NewFollow, ()> {
  account_mail.check_can_send()
  After(NewFollow { point_id })
}

data NewFollow { point_id: Text }

NewFollow is backend.Change {
  fn save(self, _: User, edit db: State, edit tx: Tx) {
    if points.find(db, @point_id).point.kind is not :settlement {
      fail calls.invalid("Only a settlement can be followed.")
    }

    // A second press mustn't forget what they've been told.
    key = (@point_id, tx.user_id)
    if not db.follows.has(key) { db.follows.insert(key, Follow {}) }
  }
}

export mutation stop(edit db: State, edit tx: Tx, point_id: Text) {
  db.follows.remove((point_id, tx.user_id))
}
