// The page. Each screen is a view with an address. To add one, write it in a file of its own and
// import that file here.
import calls { CallError }
import site
import ./layout { Gate }
import ./account_screen
import ./course_screen
import ./history_screen
import ./order_screen
import ./parade_screen
import ./people_screen
import ./reset_screens
import ./section_screens
import ./sign_in { SignInForm }

// The page's settings, which an ordinary app leaves as they are.
const config = site.Config {}

// This takes a screen's place if there's no such address, or if a query that the screen awaits is
// refused.
view ErrorPage(error: CallError) at else in Gate {
  // If a session has just ended, the layout is already offering a sign-in.
  if error.kind is :signed_out and not Server.session_ended {
    <SignInForm/>
  } else {
    <Refusal error={error}/>
  }
}

view Refusal(error: CallError) {
  // Someone who is waiting gets their screen as soon as they're let in.
  task live { await Server.follow_changes() }

  <h1>{error.message}</h1>
  <div class="row">
    <a class="button" href="/">"Go to the parade"</a>
    if error.kind is :forbidden {
      <button on.click={Server.sign_out("/")}>"Sign out"</button>
    }
  </div>
}
