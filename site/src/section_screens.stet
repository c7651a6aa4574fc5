// Adding a section, and the screen where one is shown and changed.
import calls
import editing { Draft }
import router
import widgets/dialog
import widgets/toasts
import ../../share/parade { Entry, Parade }
import ../../share/sections { Rows, Section }
import ../../share/wording { pace }
import ../../src/account
import ../../src/lineup
import ../../src/overview
import ./approval_bar { ApprovalBar }
import ./formation_drawing { FormationDrawing }
import ./hand_over { HandOver }
import ./section_fields { SectionFields }
import ./section_times { SectionTimes }
import ./shell { Shell }

view NewSectionScreen() at "/new-section" in Shell {
  live parade = await Server.overview.get()
  var draft = Draft<Section>.blank().preset((edit new) => {
    new.formation.set(:dancers(Rows { headcount: 80, width: 8, spacing: 2 }))
  })

  <title>"Add a section"</title>
  <header>
    <hgroup>
      <h1>"Add a section"</h1>
      <p>"You'll be its leader. It goes at the end of the parade until the director places it."</p>
    </hgroup>
  </header>
  <form
    class="card roomy"
    edits={edit @draft}
    key={1}
    on.submit={
      id = await Server.lineup.add(form)
      form.reset()
      router.push("/sections/{id}")
    }
  >
    <SectionFields draft={edit @draft} parade={@parade} id={none}>
      <button class="primary">"Add to the parade"</button>
      <button type="button" on.click={router.push("/")}>"Cancel"</button>
    </SectionFields>
  </form>
}

view SectionScreen(id: Text) at "/sections/{id}" in Shell {
  live parade = await Server.overview.get()
  live me = await Server.account.me()

  if @parade.index_of(id) is some(index) {
    entry = @parade.lineup[index]
    <title>{entry.section.name}</title>
    <header>
      <hgroup>
        <h1>{entry.section.name}</h1>
        <p>
          "Number {index + 1} of {@parade.lineup.size}, led by {entry.leader?.name else "nobody yet"}. The school's pace is {pace(@parade.procession().pace())}."
        </p>
      </hgroup>
      if entry.may_change { <RemoveButton entry={entry}/> }
    </header>
    <ApprovalBar parade={@parade} may_approve={false}/>
    <SectionTimes parade={@parade} index={index}/>
    if entry.may_change {
      <SectionEditor entry={entry} parade={@parade}/>
    } else {
      <div class="half">
        <FormationDrawing formation={entry.section.formation} color={entry.section.color}/>
      </div>
    }
    if @me.role is :director { <HandOver entry={entry}/> }
  } else {
    <title>"No such section"</title>
    <h1>"That section isn't in the parade."</h1>
    <a href="/">"Go to the parade"</a>
  }
}

view SectionEditor(entry: Entry, parade: Parade) {
  var draft = Draft.of(entry.section)

  <form
    class="card roomy"
    edits={edit @draft}
    key={entry.id}
    on.submit={
      await Server.lineup.change(entry.id, form)
      toasts.show("Saved", kind: :success)
    }
  >
    <SectionFields draft={edit @draft} parade={parade} id={entry.id}>
      <button class="primary">"Save"</button>
    </SectionFields>
  </form>
}

view RemoveButton(entry: Entry) {
  live decision = calls.deciding_on(entry.section)

  <button
    on.click={
      question = "Remove {entry.section.name} from the parade?"
      if await dialog.confirm(question, accept: "Remove", is_destructive: true) {
        await Server.lineup.remove(entry.id, @decision.seen)
        router.push("/")
      }
    }
  >
    "Remove section"
  </button>
}
