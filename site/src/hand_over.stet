// The director's form for giving a section to another leader.
import text_search
import widgets/combobox { Option, SearchableSelect }
import widgets/toasts
import ../../share/parade { Entry }
import ../../src/directing
import ../../src/people { Person }

pub view HandOver(entry: Entry) {
  live everyone = Server.people.list()
  var search = ""

  <section>
    <h2>"Hand it to another leader"</h2>
    <form
      class="row hand-over"
      on.submit={
        // allow(unchecked-edit): the field starts blank, so it never sends back an old leader.
        await Server.directing.hand_over(entry.id, form)
        form.reset()
        toasts.show("Handed over", kind: :success)
      }
    >
      <div>
        <SearchableSelect
          name="leader_id"
          aria-label="New leader"
          placeholder="Search by name"
          options={@everyone.map(list => candidates(list, @search))}
          on.search={@search = value}
          required
        />
      </div>
      <button>"Hand over"</button>
    </form>
  </section>
}

// Two people may share a name, so each is shown with their address.
fn candidates(everyone: [Person], search: Str) -> List<Option> {
  everyone
    .filter(person => person.role is not :waiting and not person.is_disabled)
    .map(person => Option { value: person.id, label: "{person.name} ({person.email})" })
    .filter(option => text_search.contains(option.label, search))
}
