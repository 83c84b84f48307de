// Following a settlement, and the list of what someone follows.
import icons { Icon }
import widgets/dialog
import ../../share/places { ListedPoint }
import ../../src/follows
import ./sign_in { SignInForm }

const caution = "Mail can be late or lost."

// `followed` is none for a visitor.
pub view FollowControl(point_id: Text, followed: List<ListedPoint>?) {
  var is_signing_in = false

  <div class="follow">
    match followed {
      none => <button on.click={@is_signing_in = true}>
        <Icon name={icons.bell}/>"Sign in to follow"
      </button>
      some(points) if points.any(it => it.id == point_id) => <button
        on.click={await Server.follows.stop(point_id)}
      >
        <Icon name={icons.bell_off}/>"Stop following"
      </button>
      some(_) => <button class="primary" on.click={await Server.follows.start(point_id)}>
        <Icon name={icons.bell}/>"Follow"
      </button>
    }
    <small class="muted">"Followers are emailed about possible jams near here. {caution}"</small>
  </div>

  // Signing in here brings them back to this settlement.
  if @is_signing_in {
    <dialog.Dialog aria-label="Sign in" class="sign-in-to-follow" on.close={@is_signing_in = false}>
      <SignInForm/>
    </dialog.Dialog>
  }
}

pub view FollowedList(followed: [ListedPoint]) {
  <div class="card stack followed">
    <h2>"Settlements that you follow"</h2>
    if followed.is_empty() {
      <p>"None. To be emailed about a settlement, open its screen and press Follow."</p>
    } else {
      <ul class="list">
        for listed in followed {
          <li><a href="/at/{listed.id}">{listed.point.name}</a></li>
        }
      </ul>
      <small class="muted">
        "You're emailed when the marks that name one of these change. {caution}"
      </small>
    }
  </div>
}
