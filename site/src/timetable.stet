// Every section's length and times.
import fields
import extra/data_table { column }
import ../../share/parade { Parade }
import ../../share/sections { max_sections }
import ../../share/wording { clock, elapsed, meters }
import ./section_label { SectionLabel }

// The figures are kept as numbers, so that they sort by size, and across midnight.
pub data Line {
  id: Text,
  index: Size,
  name: Text,
  leader: Text,
  length: Int,
  enters: Int,
  finishes: Int,
}

pub Line is fields.Fields

pub view Timetable(parade: Parade) {
  live columns = [
    column("name", "Section", cell_class: "wrap"),
    column("leader", "Leader", width: 200),
    column("length", "Length", width: 110, searchable: false),
    column("enters", "Enters", width: 110, searchable: false),
    column("finishes", "Finishes", width: 130, searchable: false),
  ]

  // One page holds the whole parade.
  var query = data_table.Query { page_size: max_sections }
  live table = data_table.table(
    lines(parade),
    line => line.id,
    @columns,
    @query,
    default_sort: "enters",
    on.query: @query = value,
  )

  <section class="timetable">
    <header>
      <h2>"Timetable"</h2>
      <div class="screen-only"><data_table.Search table={@table}/></div>
    </header>
    if @table.total is some(found) and found < parade.lineup.size {
      whole = parade.lineup.size.with_noun("section", "sections")
      <p class="searched print-only">
        "Showing {found} of {whole}, for the search \"{@query.search.trim()}\"."
      </p>
    }
    <data_table.Table table={@table} label="Timetable">
      view cell(line, field) { <Cell parade={parade} line={line} field={field}/> }
    </data_table.Table>
  </section>
}

view Cell(parade: Parade, line: Line, field: Str) {
  entry = parade.lineup.get(line.index) else return

  match field {
    "name" => <SectionLabel section={entry.section} index={line.index}>
      <a class="row-link" href="/sections/{line.id}">{line.name}</a>
    </SectionLabel>
    "leader" => <span class="leader">{line.leader}</span>
    "length" => <span class="length">{meters(line.length)}</span>
    "enters" => <span class="enters">{clock(parade.course.start, line.enters)}</span>
    else => <div class="two-lines">
      <strong class="finishes">{clock(parade.course.start, line.finishes)}</strong>
      <small>{elapsed(line.finishes)}</small>
    </div>
  }
}

fn lines(parade: Parade) -> List<Line> {
  procession = parade.procession()
  List.filled_by(parade.lineup.size, index => {
    entry = parade.lineup[index]
    Line {
      id: entry.id,
      index,
      name: entry.section.name,
      leader: entry.leader?.name else "Nobody yet",
      length: entry.section.length(),
      enters: procession.entry_second(index),
      finishes: procession.finish_second(index),
    }
  })
}
