// What counts as a long pause.

// The shortest gap that ends a visit.
pub type Pause = Duration where it > 0s, "must be longer than 0s"

pub fn is_long_pause(earlier: Moment, later: Moment, pause: Pause) -> Bool {
  later - earlier >= pause
}

// Something else happened less than a pause before this time.
pub spec fn follows_closely(time: Moment, times: [Moment], pause: Pause) -> Bool {
  any earlier in times { earlier < time and time - earlier < pause }
}

// There's no long pause in `times` on the way from one of `a` and `b` to the other.
pub spec fn in_one_sitting(a: Moment, b: Moment, times: [Moment], pause: Pause) -> Bool {
  every time in times {
    (time <= a) == (time <= b) or follows_closely(time, times, pause)
  }
}

// The runs of activity on one cookie that have no long pause in them.
pub type Sittings { pub readonly starts: List<Moment> }
  claim @starts.is_sorted()

// A sitting starts at just those times that follow a long pause, or nothing.
pub spec fn Sittings.are_of(self, times: [Moment], pause: Pause) -> Bool {
  (every start in @starts {
    times.has(start) and not follows_closely(start, times, pause)
  }) and every time in times { @starts.has(time) or follows_closely(time, times, pause) }
}

pub fn Sittings.new(take times: List<Moment>, pause: Pause) -> Sittings {
  claim result.are_of(old times, pause)

  times.sort()
  var starts = List<Moment>()
  for at, time in times {
    invariant every start in starts {
      times.has(start) and not follows_closely(start, times, pause)
    }

    invariant every done in times[..at] { starts.has(done) or follows_closely(done, times, pause) }

    if at == 0 or is_long_pause(times[at - 1], time, pause) { starts.push(time) }
  }

  Sittings { starts }
}

// Says whether two of the times that were passed to `new` are in one sitting.
pub fn Sittings.are_together(self, a: Moment, b: Moment) -> Bool {
  claim result == every start in @starts { (start <= a) == (start <= b) }

  @starts.partition_point(start => start <= a) == @starts.partition_point(start => start <= b)
}

// Two events less than a pause apart are in one sitting, and two on either side of a long pause
// aren't.
pub proof fn sittings_end_at_pauses(a: Moment, b: Moment, times: [Moment], pause: Pause) {
  require times.has(a), times.has(b), a < b

  claim if b - a < pause { in_one_sitting(a, b, times, pause) }
  claim every left in times {
    every right in times {
      is_gap = every time in times { not (left < time < right) }
      if a <= left and right <= b and right - left >= pause and is_gap {
        not in_one_sitting(a, b, times, pause)
      }
    }
  }
}

// Duplicating or reordering the times changes no sitting.
pub proof fn only_members_matter(a: [Moment], b: [Moment], pause: Pause) {
  require every time in a { b.has(time) }, every time in b { a.has(time) }

  claim every time: Moment {
    follows_closely(time, a, pause) == follows_closely(time, b, pause)
  }

  claim every first: Moment, second: Moment {
    in_one_sitting(first, second, a, pause) == in_one_sitting(first, second, b, pause)
  }
}
