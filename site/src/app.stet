// The page. Each screen is a view with an address. To add one, write it in a file of its own and
// import that file here.
import calls { CallError }
import site
import ./layout { Layout }
import ./account_screen
import ./board_screen
import ./job_editor
import ./job_screen
import ./jobs_screen
import ./network_screen
import ./people_screen
import ./reset_screens
import ./street_screen
import ./sign_in { SignInForm }

// A job that's being written is kept on the device, where the next person mustn't find it.
const config = site.Config { erase_unsent_at_sign_out: true }

// This takes a screen's place if there's no such address, or if a query that the screen awaits is
// refused.
view ErrorPage(error: CallError) at else in Layout {
  // If a session has just ended, the layout is already offering a sign-in.
  if error.kind is :signed_out and not Server.session_ended {
    <SignInForm/>
  } else {
    <h1>{error.message}</h1>
    <a href="/">"Go to the outage board"</a>
  }
}
