// The parade as the server sends it to the page.
import ./course { Course }
import ./procession { Procession, Stop }
import ./sections { Centimeters, Section, max_sections }

pub data Leader { id: Text, name: Text }

// A section in the lineup. `is_mine` and `may_change` are about whoever asked.
pub data Entry { key id: Text, section: Section, leader: Leader?, is_mine: Bool, may_change: Bool }

// Where the drummers come back onto the avenue. `behind` has a section's id.
pub type Rejoin = no_stop | behind(Text) | last

pub data Approved { by: Text, at: Moment }

// The lineup is in the order that the sections start in.
pub data Parade {
  lineup: List<Entry>,
  rejoin: Rejoin,
  course: Course,
  approved: Approved?,
  revision: Int,
}

pub fn Parade.length(self) -> Centimeters { @lineup.sum(entry => entry.section.length()) }
pub fn Parade.index_of(self, id: Str) -> Size? { @lineup.find_where(entry => entry.id == id) }

pub fn Parade.drummers_index(self) -> Size? {
  @lineup.find_where(entry => entry.section.is_drummers())
}

// There's only a stop if there are drummers, and someone to pass them.
pub fn Parade.stop(self) -> Stop? {
  drummers = try @drummers_index()
  behind = match @rejoin {
    :no_stop => return none
    :behind(id) => try @index_of(id)
    :last => @lineup.size - 1
  }

  if drummers < behind { Stop { drummers, behind } } else { none }
}

pub fn Parade.procession(self) -> Procession {
  claim result.lengths == @lineup.map(entry => entry.section.length())

  Procession {
    course: @course,
    lengths: @lineup.map(entry => entry.section.length()),
    stop: @stop(),
  }
}

// The parade as it would be if this section were saved. A new one has no id.
pub fn Parade.with_section(self, id: Str, section: Section) -> Parade {
  var changed = copy self
  if @index_of(id) is some(index) {
    changed.lineup[index].section = section
  } else if @lineup.size < max_sections {
    changed.lineup.push(Entry { id, section, leader: none, is_mine: true, may_change: true })
  }

  changed
}

// Returns the order with `id` just ahead of another section, or else last.
pub fn moved(take order: List<Text>, id: Text, ahead_of: Text?) -> List<Text> {
  from = order.find(id) else return order
  if ahead_of == id { return order }
  _ = order.remove(from)
  order.insert(order.find_where(other => other == ahead_of) else order.size, id)
  order
}
