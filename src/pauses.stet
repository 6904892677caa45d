// What counts as a long pause.

// The shortest gap that ends a visit.
pub type Pause = Duration where it > 0s, "must be longer than 0s"

pub fn is_long_pause(earlier: Moment, later: Moment, pause: Pause) -> Bool {
  later - earlier >= pause
}

// The runs of activity on one cookie that have no long pause in them.
pub type Sittings { pub readonly starts: List<Moment> }
  claim @starts.is_sorted()

pub fn Sittings.new(take times: List<Moment>, pause: Pause) -> Sittings {
  // No sitting starts soon after other activity.
  claim every start in result.starts {
    every time in old times { time >= start or start - time >= pause }
  }

  times.sort()
  var starts = List<Moment>()
  for at, time in times {
    if at == 0 or is_long_pause(times[at - 1], time, pause) { starts.push(time) }
  }

  Sittings { starts }
}

// Says whether two of the times that were passed to `new` are in one sitting.
pub fn Sittings.are_together(self, a: Moment, b: Moment) -> Bool {
  claim if a <= b and every start in @starts { start <= a or start > b } { result }

  @starts.partition_point(start => start <= a) == @starts.partition_point(start => start <= b)
}

test "a sitting runs until a long pause" {
  times: List<Moment> = [100, 9, 0, 18, 28].map(second => Moment.from_seconds(second))
  sittings = Sittings.new(times, 10s)
  expect times.map(time => sittings.are_together(time, times[1]))
    == [false, true, true, true, false]
}
