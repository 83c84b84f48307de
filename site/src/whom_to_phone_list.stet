// The settlements that a mark names, and the followers whom a coordinator can phone in each.
import ../../src/whom_to_phone { WhomToPhone }
import ./how_to_reach { HowToReach }
import ./out_of_date { ShowsRiver }

pub view WhomToPhoneList(list: WhomToPhone) {
  <ShowsRiver as_of={list.as_of}/>
  if list.settlements.is_empty() {
    <p class="muted">
      "No settlement is named in a mark at the moment. A jam can still form anywhere, at any time."
    </p>
  } else {
    <p class="muted">"Mail can be late or lost, and doesn't replace a phone call."</p>
  }
  <ul class="list followers">
    for settlement in list.settlements {
      <li>
        <div><strong>{settlement.name}</strong></div>
        <div class="contacts">
          if settlement.followers.is_empty() { <p>"Nobody follows it"</p> }
          for person in settlement.followers {
            <p>
              <span class="badge" class.warning={not person.is_mailed}>
                if person.is_mailed { "Mailed" } else { "Waiting" }
              </span>
              " "
              <HowToReach name={person.name} phone={person.phone} email={person.email}/>
            </p>
          }
        </div>
      </li>
    }
  </ul>
}
