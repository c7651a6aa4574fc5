// The first screen, which shows the whole parade.
import ../../share/wording { meters }
import ../../src/overview
import ./shell { Shell }

view ParadeScreen() at "/" in Shell {
  live parade = await Server.overview.get()

  <title>"The parade"</title>
  <header>
    <h1>"The parade"</h1>
    <a class="button" href="/new-section">"Add a section"</a>
  </header>
  if @parade.lineup.is_empty() {
    <p class="empty">"The avenue is empty. Add the first section."</p>
  }
  <ul class="list">
    for entry in @parade.lineup {
      <li>
        <a href="/sections/{entry.id}">{entry.section.name}</a>", {meters(entry.section.length())}"
      </li>
    }
  </ul>
}
