// Starting and ending a practice, and the reminder that one is on.
import widgets/dialog
import ../../share/wording { practice_detail, practice_title }
import ../../src/account
import ../../src/practice
import ./which_river { River }

pub view PracticeOffer() {
  <p class="row">
    "Want to try it out first?"
    <button on.click={await Server.practice.start()}>"Load a practice river"</button>
  </p>
}

// Each screen begins with this, as which_river.stet describes. Leave `river` out only if it has no
// replies with points, reports or marks.
pub view PracticeBanner(river: River = :neither) {
  match river {
    :practice => <Banner/>
    :real => {}
    :neither => <BannerIfPracticeIsOn/>
  }
}

// Stands in for a reply that `River.keep` has left out.
pub view NotUpToDate() {
  <p class="empty">"This part couldn't be brought up to date, so it isn't shown."</p>
}

view BannerIfPracticeIsOn() {
  live is_on = Server.practice.is_on()

  if @is_on == true { <Banner/> }
}

view Banner() {
  live me = Server.account.me()

  action end() {
    skip if running

    detail =
      "Every point and report will be erased, including any that people have added. Accounts stay."
    if await dialog.confirm(
      "End the practice?",
      detail,
      accept: "Erase it all",
      is_destructive: true,
    ) {
      await Server.practice.end()
    }
  }

  <div class="row practice">
    <p><strong>{practice_title}</strong>" {practice_detail}"</p>
    if @me is some(some(profile)) and profile.is_coordinator {
      <button class="small end" on.click={end()}>"End the practice"</button>
    }
  </div>
}
