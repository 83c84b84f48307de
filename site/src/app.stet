// The page. Each screen is a view with an address. To add one, write it in a file of its own and
// import that file here.
import calls { CallError }
import site
import ../../share/copier { Copier }
import ../../share/device_clock { DeviceClock }
import ./copy_as_text { BrowserCopier }
import ./layout { Layout }
import ./practice_controls { PracticeBanner }
import ./account_screen
import ./log_screen
import ./people_screen
import ./place_screen
import ./points_screen
import ./report_screen
import ./reset_screens
import ./river_screen
import ./server_clock { BrowserClock, Heard }
import ./sign_in { SignInForm }

// A device's clock may be wrong, so it's only for measuring the time since the server's was heard.
claim never uses DeviceClock.now except [Heard.new, Heard.time_now]
claim never uses Clock.now except [BrowserClock.now]

with Copier = BrowserCopier {}
with DeviceClock = BrowserClock {}

// The page keeps Stet's usual settings.
const config = site.Config {}

// This takes a screen's place if there's no such address, or if a query that the screen awaits is
// refused.
view ErrorPage(error: CallError) at else in Layout {
  <PracticeBanner/>

  // If a session has just ended, the layout is already offering a sign-in.
  if error.kind is :signed_out and not Server.session_ended {
    <SignInForm/>
  } else {
    <h1>{error.message}</h1>
    <a href="/">"Go to the river"</a>
  }
}
