// The numbers by which a coordinator reaches an observer whose point is silent, or someone who
// follows a settlement that a mark names.
import calls { Edit }
import server/backend { User }
import server/private_rows { Private }
import ./access
import ./state { State }

pub type Phone = state.Phone

// This is blank if they haven't given a number, or if `user` may not see it.
pub fn number_of(db: State, user: User, owner_id: Str) -> Phone {
  stored = db.phones.get(owner_id) else return ""
  access.phone(user, stored) else ""
}

export query mine(user: User, db: State) -> Phone { number_of(db, user, user.id) }

export mutation set_mine(user: User, edit db: State, change: Edit<Phone>) -> Phone {
  number = change.over(number_of(db, user, user.id))
  db.phones.put(user.id, Private(user.id, number))
  number
}
