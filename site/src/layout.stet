// What the screens share.
import icons { Icon }
import ./sign_in { SignInAgain }

// Goes around every screen.
pub view Layout(children: view()) {
  <title>"The Length of the Parade"</title>
  if Server.session_ended { <SignInAgain/> }

  // Put any header in here too. An invisible screen keeps its typing and its scroll position.
  <div class.signed-out={Server.session_ended}>children()</div>

  // The last title wins, and the screen's may be private.
  if Server.session_ended { <title>"Sign in again"</title> }
}

// Goes around the screens that someone sees before they're inside, such as the sign-in form.
pub view Gate(children: view()) {
  <div class="gate">
    <aside>
      <Icon name={icons.drum}/>
      <p class="gate-title">"The Length of the Parade"</p>
      <p>
        "Every wing, float and drummer, turned into meters and minutes, so that the whole school is over the line before the clock runs out."
      </p>
    </aside>
    <main class="flow narrow">children()</main>
  </div>
}

// An input and its label. If what's typed is refused, Stet puts the reason after the label, inside
// the div.
pub view Field(label: Str, hint: Str = "", ...input) {
  <div>
    <label>{label} <input .../></label>
    if not hint.is_empty() { <small class="muted">{hint}</small> }
  </div>
}
