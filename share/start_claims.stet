// What's proved about moving the start. The sums are in seconds from it, and wording.stet turns
// those into clock times.
part of procession

// Moving only the start changes no length, pace or time taken.
pub proof fn moving_the_start_changes_no_sum(was: Procession, now: Procession) {
  require differ_only_in_start(was, now)
  claim now.length() == was.length() and now.distance() == was.distance()
  claim now.pace() == was.pace() and now.is_walkable() == was.is_walkable()
  claim now.standing_seconds() == was.standing_seconds()
  claim now.walking_seconds() == was.walking_seconds()
  claim now.halts() == was.halts() and now.stop_times() == was.stop_times()
  claim every index in 0..was.lengths.size {
    now.entry_second(index) == was.entry_second(index)
      and now.finish_second(index) == was.finish_second(index)
      and every booth in was.course.booths {
        now.booth_second(index, booth) == was.booth_second(index, booth)
      }
  }
}

// Nor does it change where anyone is drawn, at any second after the start.
pub proof fn moving_the_start_changes_no_place(
  was: Procession,
  now: Procession,
  index: Size,
  second: Size,
) {
  require differ_only_in_start(was, now)
  require index < was.lengths.size and second <= was.course.limit_minutes * 60

  spec progress = was.progress_at(second)
  claim now.progress_at(second) == progress
  claim now.front(index, progress) == was.front(index, progress)
  claim now.tail(index, progress) == was.tail(index, progress)
  claim now.is_in_bay(index, progress) == was.is_in_bay(index, progress)
}

spec fn differ_only_in_start(was: Procession, now: Procession) -> Bool {
  now == Procession { ..was, course: Course { ..was.course, start: now.course.start } }
}
