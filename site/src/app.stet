// The page. Each screen is a view with an address. To add one, write it in a file of its own and
// import that file here.
import calls { CallError }
import icons { Icon }
import router
import site
import ./layout { Gate, Layout }
import ./account_screen
import ./course_screen
import ./history_screen
import ./order_screen
import ./parade_screen
import ./people_screen
import ./reset_screens
import ./section_screens
import ./sign_in { SignInForm }

// The page's settings, which an ordinary app leaves as they are.
const config = site.Config {}

// This takes a screen's place if there's no such address, or if a query that the screen awaits is
// refused.
view ErrorPage(error: CallError) at else in Layout {
  // If a session has just ended, the layout is already offering a sign-in.
  if error.kind is :signed_out and not Server.session_ended {
    <Gate><SignInForm/></Gate>
  } else {
    <Refusal error={error}/>
  }
}

view Refusal(error: CallError) {
  <div class="empty">
    <Icon name={icons.drum}/>
    <h1>{error.message}</h1>
    if not router.segments().is_empty() {
      <a class="button" href="/">"Go to the parade"</a>
    } else if error.kind is :forbidden {
      <p>"Tell them that you've joined. The parade will appear here once you're in."</p>
    }
  </div>
}
