// Every change to the parade, newest first.
import avatar { Avatar }
import widgets/relative_time { RelativeTime }
import ../../src/history
import ./shell { Shell }

view HistoryScreen(before: Text? = none) at "/changes" in Shell {
  live page = await Server.history.list(before)

  <title>"Changes"</title>
  <header>
    <hgroup><h1>"Changes"</h1><p>"Who did what to the parade, newest first."</p></hgroup>
  </header>
  if @page.events.is_empty() { <p class="empty">"Nothing has been changed yet."</p> }
  <ul class="list">
    for change in @page.events {
      <li>
        <Avatar name={change.author}/>
        <div>
          <p>
            <strong>{change.author}</strong>
            if change.author_email is some(email) { <span class="muted">" ({email})"</span> }
            " {change.words}."
          </p>
          <small><RelativeTime at={change.at} is_past={true}/></small>
        </div>
        if change.cleared_approval { <span class="badge warning">"Cleared the approval"</span> }
      </li>
    }
  </ul>
  <div class="row">
    if before is not none { <a href="/changes">"Newest changes"</a> }
    if @page.next is some(next) {
      <a class="end" href="/changes?before={next}">"Older changes"</a>
    }
  </div>
}
