// For coordinators: who follows each settlement that a mark names, and whether they've been mailed.
import server/backend { Now, Staff, User }
import ./account
import ./namings
import ./overview
import ./phones
import ./state { database }

pub data Contact { key id: Text, name: Text, email: Text, phone: Text, is_mailed: Bool }

pub data NamedSettlement { key id: Text, name: Text, followers: List<Contact> }

pub data WhomToPhone { as_of: Moment, is_practice: Bool, settlements: List<NamedSettlement> }

export query list(staff: Staff, now: Now) -> WhomToPhone {
  (db, members) = (database.state(), database.members())
  shown = overview.shown_at(db, now)
  var settlements = List<NamedSettlement>()
  for listed in shown.points {
    marks = namings.of(shown, listed.id)
    if marks.is_empty() { continue }
    var followers = List<Contact>()
    for ((_, id), follow) in db.follows.all().under(listed.id).to_list() {
      member = members.get(id) else continue
      if member.disabled { continue }
      followers.push(Contact {
        id,
        name: account.name_of(db, id),
        email: member.name,
        phone: phones.number_of(db, User.of_staff(staff), id),
        is_mailed: follow.has_been_told(marks),
      })
    }

    settlements.push(NamedSettlement { id: listed.id, name: listed.point.name, followers })
  }

  WhomToPhone { as_of: shown.as_of, is_practice: shown.is_practice, settlements }
}
