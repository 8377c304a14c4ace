// The page. Each screen is a view with an address. To add one, write it in a file of its own and
// import that file here.
import calls { CallError }
import site
import ./layout { Layout }
import ./account_screen
import ./appeals_screen
import ./class_screen
import ./editor_screens
import ./gradebook_screen
import ./home_screen
import ./marking_screen
import ./paper_screen
import ./people_screen
import ./questions_screen
import ./reset_screens
import ./sign_out
import ./welcome { Welcome }

// Students share computers, so one's unsent answers mustn't be left on the device for the next.
const config = site.Config { erase_unsent_at_sign_out: true }

// So the only way to sign out is by the button that asks first.
claim never uses Server.sign_out except [sign_out.SignOutButton]

// This takes a screen's place if there's no such address, or if a query that the screen awaits is
// refused.
view ErrorPage(error: CallError) at else in Layout {
  // If a session has just ended, the layout is already offering a sign-in.
  if error.kind is :signed_out and not Server.session_ended {
    <Welcome/>
  } else {
    <main class="flow narrow">
      <h1>{error.message}</h1>
      <a href="/">"Go to your classes"</a>
    </main>
  }
}
