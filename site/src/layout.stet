// What the screens share.
import drafts
import icons { Icon }
import router
import widgets/dialog
import widgets/toasts
import ../../share/wording { fine_print }
import ../../src/account { Profile }
import ../../src/river
import ./out_of_date { OutOfDateAlert }
import ./server_clock
import ./sign_in { SignInAgain }

// Goes around every screen.
pub view Layout(children: view()) {
  live me = await Server.account.me()
  live server_time = await Server.river.time()

  task live { await Server.follow_changes() }

  task keep_the_time {
    restart on @server_time

    server_clock.hear_minute(@server_time)
  }

  <title>"Between Which Two Villages"</title>
  if Server.session_ended { <SignInAgain/> }

  // An invisible screen keeps its typing and its scroll position.
  <div class="shell" class.signed-out={Server.session_ended}>
    <TopBar me={@me}/>
    <main class="flow">
      <OutOfDateAlert/>
      <drafts.UnsavedDrafts/>
      children()
      <footer class="muted fine-print">{fine_print}</footer>
    </main>
  </div>
  <dialog.ConfirmDialog/>
  <toasts.ToastList/>

  // The last title wins, and the screen's may be private.
  if Server.session_ended { <title>"Sign in again"</title> }
}

view TopBar(me: Profile?) {
  <header>
    <a class="brand" href="/"><Icon name={icons.waves}/>"Between Which Two Villages"</a>
    <nav>
      <a href="/" aria-current={current("")}><Icon name={icons.activity}/>"River"</a>
      if me is not none {
        <a href="/report" aria-current={current("report")}><Icon name={icons.send}/>"Report"</a>
      }
      <a href="/log" aria-current={current("log")}><Icon name={icons.list}/>"Log"</a>
      if me?.is_coordinator == true {
        <a href="/points" aria-current={current("points")}><Icon name={icons.map_pin}/>"Points"</a>
        <a href="/people" aria-current={current("people")}><Icon name={icons.users}/>"People"</a>
      }
    </nav>
    <div class="row">
      match me {
        some(profile) => <a class="own-name" href="/account">{profile.name}</a>
        none => <a href="/report">"Sign in"</a>
      }
    </div>
  </header>
}

fn current(section: Str) -> Literal? {
  if (router.segments().first() else "") == section { "page" } else { none }
}

// An input and its label. If what's typed is refused, Stet puts the reason after the label, inside
// the div.
pub view Field(label: Str, hint: Str = "", ...input) {
  <div>
    <label>{label} <input .../></label>
    if not hint.is_empty() { <small class="muted">{hint}</small> }
  </div>
}

pub view DialogButtons(accept: Str, on.cancel) {
  <footer>
    <button type="button" on.click={on.cancel()}>"Cancel"</button>
    <button class="primary">{accept}</button>
  </footer>
}
