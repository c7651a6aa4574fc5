// The first screen, which shows the whole parade.
import icons { Icon }
import ../../share/parade { Parade }
import ../../share/wording { clock, meters }
import ../../src/account
import ../../src/overview
import ../../src/sample
import ./approval_bar { ApprovalBar }
import ./player { Player }
import ./section_label { Swatch }
import ./section_times { SectionTimes }
import ./shell { Shell }
import ./timetable { Timetable }
import ./totals { Totals }

view ParadeScreen() at "/" in Shell {
  live parade = await Server.overview.get()
  live me = await Server.account.me()

  course = @parade.course

  <title>"The parade"</title>
  <header>
    <hgroup>
      <h1>"The parade"</h1>
      <p>
        "Starts at {clock(course.start, 0)}, with {course.limit_minutes} minutes to cross {meters(course.finish_line())} of avenue."
      </p>
    </hgroup>
    <button class="ghost wide-only screen-only" on.click={Window.print()}>
      <Icon name={icons.printer}/>"Print"
    </button>
    <a class="button screen-only" href="/new-section"><Icon name={icons.plus}/>"Add a section"</a>
  </header>
  if @parade.lineup.is_empty() {
    <EmptyAvenue is_director={@me.role is :director}/>
  } else {
    <ApprovalBar parade={@parade} may_approve={@me.role is :director}/>
    <Totals parade={@parade}/>

    // A director holds every section that hasn't been handed over, so they go by the timetable.
    if @me.role is :leader { <OwnSections parade={@parade}/> }
    <Player parade={@parade} marks_own={@me.role is :leader}/>
    <Timetable parade={@parade}/>
  }
}

view EmptyAvenue(is_director: Bool) {
  <div class="empty">
    <Icon name={icons.drum}/>
    <h2>"The avenue is empty"</h2>
    <p>
      "Add each wing of dancers, each float and the drummers, and see how long they take to cross."
    </p>
    if is_director {
      <button on.click={await Server.sample.load()}>"Load a sample parade"</button>
    }
  </div>
}

view OwnSections(parade: Parade) {
  <section class="own">
    <h2>"Your sections"</h2>
    if not parade.lineup.any(entry => entry.is_mine) {
      <p class="muted">
        "You don't lead a section yet. Add yours, or ask the director to hand you one."
      </p>
    }
    <div class="cards">
      for index, entry in parade.lineup if entry.is_mine {
        <div class="card stack">
          <div class="row">
            <Swatch section={entry.section} index={index}/>
            <h3>{entry.section.name}</h3>
            <a
              class="button small end"
              href="/sections/{entry.id}"
              aria-label="Change {entry.section.name}"
            >
              "Change"
            </a>
          </div>
          <SectionTimes parade={parade} index={index}/>
        </div>
      }
    </div>
  </section>
}
