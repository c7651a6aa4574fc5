// The parade as the server sends it to the page.
import ./course { Course }
import ./procession { Procession, Stop }
import ./sections { Section, max_sections }

pub data Leader { id: Text, name: Text }

// A section in the lineup. `is_mine` and `may_change` are about whoever asked.
pub data Entry { key id: Text, section: Section, leader: Leader?, is_mine: Bool, may_change: Bool }

// Where the drummers come back onto the avenue. `behind` has a section's id.
pub type Rejoin = no_stop | behind(Text) | last

pub data Approved { by: Text, at: Moment }

// The lineup is in the order that the sections start in.
pub data Parade {
  lineup: List<Entry>,
  rejoin: Rejoin,
  course: Course,
  approved: Approved?,
  revision: Int,
}

pub fn Parade.index_of(self, id: Str) -> Size? { @lineup.find_where(entry => entry.id == id) }

// How long the sections perform at each booth.
pub fn Parade.performing_seconds(self) -> Int { @lineup.sum(entry => entry.section.performance) }

// A saved parade always does, but one that's being typed may not.
pub fn Parade.leaves_time_to_walk(self) -> Bool {
  @course.leaves_time_to_walk(@performing_seconds())
}

pub fn Parade.drummers_index(self) -> Size? {
  @lineup.find_where(entry => entry.section.is_drummers())
}

// There's only a stop if there are drummers, and someone to pass them.
pub fn Parade.stop(self) -> Stop? {
  drummers = try @drummers_index()
  behind = match @rejoin {
    :no_stop => return none
    :behind(id) => try @index_of(id)
    :last => @lineup.size - 1
  }

  if drummers < behind { Stop { drummers, behind } } else { none }
}

pub fn Parade.procession(self) -> Procession {
  require @lineup.size <= max_sections and @leaves_time_to_walk()
  claim never panics
  claim result.lengths == @lineup.map(entry => entry.section.length())
  claim result.performances == @lineup.map(entry => entry.section.performance)
  claim result.course == @course

  // It has the stop that the director chose, and no other.
  claim if result.stop is some(stop) { @is_chosen(stop) }
  claim if @has_no_repeats() {
    every stop: Stop {
      if @is_chosen(stop) { result.stop == stop }
    }
  }

  Procession {
    course: @course,
    lengths: @lineup.map(entry => entry.section.length()),
    performances: @lineup.map(entry => entry.section.performance),
    stop: @stop(),
  }
}

pub spec fn Parade.is_chosen(self, stop: Stop) -> Bool {
  stop.behind < @lineup.size
    and @lineup[stop.drummers].section.formation is :drummers(_)
    and match @rejoin {
      :no_stop => false
      :behind(id) => @lineup[stop.behind].id == id
      :last => stop.behind == @lineup.size - 1
    }
}

// No section is listed twice, and at most one is the drummers.
pub spec fn Parade.has_no_repeats(self) -> Bool {
  every j, later in @lineup {
    every i in 0..j {
      @lineup[i].id != later.id
        and not (@lineup[i].section.is_drummers() and later.section.is_drummers())
    }
  }
}

// Returns the order with `id` just ahead of another section, or else last.
pub fn moved(take order: List<Text>, id: Text, ahead_of: Text?) -> List<Text> {
  claim is_permutation(result, old order)

  // Only that section moves, and the others keep their order.
  spec next = if ahead_of is some(other) and (old order).has(other) { ahead_of } else { none }
  claim if (old order).find(id) is some(was) and ahead_of != id {
    any now in 0..result.size {
      result[now] == id
        and result.get(now + 1) == next
        and result.without(now) == (old order).without(was)
    }
  } else {
    result == old order
  }

  from = order.find(id) else return order
  if ahead_of == id { return order }
  _ = order.remove(from)
  order.insert(order.find_where(other => other == ahead_of) else order.size, id)
  order
}
