// A user's own account.
import editing { Draft }
import widgets/toasts
import ../../src/account
import ../../src/follows
import ../../src/phones { Phone }
import ./follow_controls { FollowedList }
import ./layout { Field, Layout }
import ./practice_controls { PracticeBanner }
import ./which_river { RiverReply }

view AccountScreen() at "/account" in Layout {
  live email = await Server.account.my_email()
  live phone = await Server.phones.mine()
  live followed = await Server.follows.mine()

  <title>"Your account"</title>
  <PracticeBanner river={@followed?.river() else :neither}/>
  <div class="stack narrow-screen">
    <div class="row">
      <hgroup><h1>"Your account"</h1><p>{@email}</p></hgroup>
      <button class="end" on.click={Server.sign_out("/")}>"Sign out"</button>
    </div>
    if @followed is some(followed) { <FollowedList followed={followed.points}/> }
    <PhoneForm phone={@phone}/>
    <PasswordForm/>
  </div>
}

view PhoneForm(phone: Phone) {
  var draft = Draft.of(phone)

  <form
    class="card"
    edits={edit @draft}
    key={1}
    on.submit={
      await Server.phones.set_mine(form)
      toasts.show("Your number has been saved.")
    }
  >
    <Field
      label="Phone"
      hint="Only coordinators see this. They may call if your point goes silent, or a mark names a settlement that you follow."
      type="tel"
      autocomplete="tel"
      value={edit @draft}
    />
    <button class="primary">"Save number"</button>
  </form>
}

view PasswordForm() {
  var is_changed = false

  <form
    class="card"
    on.submit={
      @is_changed = false
      await Server.account.change_password(form)
      form.reset()
      @is_changed = true
    }
  >
    <Field
      label="Current password"
      name="old_password"
      type="password"
      required
      autocomplete="current-password"
    />
    <Field
      label="New password"
      name="new_password"
      type="password"
      required
      autocomplete="new-password"
    />
    <button>"Change password"</button>
    <p role="status">
      if @is_changed { "Your password has been changed." }
    </p>
  </form>
}
