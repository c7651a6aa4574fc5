// The halts in order, each of which can be pressed to see it.
import ../../share/parade { Parade }
import ../../share/procession { Halt }
import ../../share/wording { from_and_to, which_booth }
import ./section_label { Swatch }

pub view HaltList(parade: Parade, halts: List<Halt>, on.show: Halt) {
  <section class="halts">
    <h2>"Halts"</h2>
    <p class="muted">
      "The whole school stands still at these times."
      <span class="screen-only">" Press one to see it begin."</span>
    </p>
    <ol>
      for place, halt in halts key place {
        section = parade.lineup.get(halt.section)?.section else continue
        <li>
          <button class="plain" on.click={on.show(halt)}>
            <Swatch section={section} index={halt.section}/>
            <span class="words">
              <strong>{from_and_to(parade.course.start, halt)}</strong>
              <span>"{section.name} at booth {which_booth(parade.course, halt.booth)}"</span>
            </span>
          </button>
        </li>
      }
    </ol>
  </section>
}
