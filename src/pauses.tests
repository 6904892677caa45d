test "a sitting runs until a long pause" {
  times: List<Moment> = [100, 9, 0, 18, 28].map(second => Moment.from_seconds(second))
  sittings = Sittings.new(times, 10s)
  expect times.map(time => sittings.are_together(time, times[1]))
    == [false, true, true, true, false]
}
