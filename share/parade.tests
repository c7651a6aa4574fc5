import ./sections { dancers, drummers }

test moved {
  ["a", "b", "c"], "a", "c"  => ["b", "a", "c"]
  ["a", "b", "c"], "c", "a"  => ["c", "a", "b"]
  ["a", "b", "c"], "a", "b"  => ["a", "b", "c"]
  ["a", "b", "c"], "a", "a"  => ["a", "b", "c"]
  ["a", "b", "c"], "a", none => ["b", "c", "a"]
  ["a", "b", "c"], "x", "a"  => ["a", "b", "c"]
}

// Each letter is a section, and "d" is the drummers.
fn stop_of(letters: Str, rejoin: Rejoin) -> Stop? {
  lineup = letters.words().list().map(id => {
    section = if id == "d" { drummers(id, 100) } else { dancers(id, 100) }
    Entry { id, section, leader: none, is_mine: false, may_change: false }
  })

  Parade { lineup, rejoin, course: Course {}, approved: none, revision: 0 }.procession().stop
}

test stop_of {
  "a d b c", :no_stop     => none
  "a d b c", :behind("b") => Stop { drummers: 1, behind: 2 }
  "a d b c", :last        => Stop { drummers: 1, behind: 3 }
  "a d b c", :behind("a") => none
  "a b d", :last          => none
  "a b", :last            => none
  "", :last               => none
}
