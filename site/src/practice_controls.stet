// Starting and ending a practice, and the reminder that one is on.
import widgets/dialog
import ../../share/wording { practice_detail, practice_title }
import ../../src/practice

pub view PracticeOffer() {
  <p class="row">
    "Want to try it out first?"
    <button on.click={await Server.practice.start()}>"Load a practice river"</button>
  </p>
}

pub view PracticeBanner(may_end: Bool) {
  action end() {
    skip if running

    detail =
      "Every point and report will be erased, including any that people have added. Accounts stay."
    if await dialog.confirm(
      "End the practice?",
      detail,
      accept: "Erase it all",
      is_destructive: true,
    ) {
      await Server.practice.end()
    }
  }

  <div class="row practice">
    <p><strong>{practice_title}</strong>" {practice_detail}"</p>
    if may_end {
      <button class="small end" on.click={end()}>"End the practice"</button>
    }
  </div>
}
