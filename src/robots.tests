// One cookie's views, with these gaps between them.
fn views_with(gaps: [Duration], cookie: Str = "c") -> List<View> {
  var views: List<View> = [View { cookie, time: Moment.epoch(), page: "/" }]
  for at, gap in gaps {
    views.push(View { cookie, time: views[at].time + gap, page: "/" })
  }

  views
}

fn robot_sizes(gaps: [Duration], run_length: RunLength = 4) -> List<Int> {
  set_aside(views_with(gaps), run_length).robots.map(robot => robot.views.size)
}

test "it takes a whole run to make a robot" {
  expect robot_sizes([10s, 10s]).is_empty()
  expect robot_sizes([10s, 10s, 10s]) == [4]
  expect robot_sizes([10s, 10s, 10s], run_length: Int.max_value()).is_empty()
}

test "gaps may differ by a tenth of the shortest" {
  expect robot_sizes([11s, 10s, 11s]) == [4]
  expect robot_sizes([11s + 1us, 10s, 11s]).is_empty()
}

test "an hourly poller is a robot, and a daily reader isn't" {
  expect robot_sizes([1h, 1h + 5s, 1h]) == [4]
  expect robot_sizes([24h, 24h + 5s + 1us, 24h]).is_empty()
}

test "views at one instant are one beat" {
  expect robot_sizes([0s, 0s, 0s, 0s, 0s]).is_empty()
  expect robot_sizes([0s, 1s, 0s, 0s, 1s, 1s, 0s]) == [8]
}

test "only the regular stretches are set aside" {
  views = views_with([7s, 1m, 1m, 1m, 3s, 40s, 2s, 2s, 2s, 2s, 9s])
  traffic = set_aside(views, 4)
  expect traffic.human == [views[0], views[5], views[11]]
  expect traffic.robots.map(robot => robot.duration()) == [3m, 8s]
}

test "a rhythm isn't made up from several cookies" {
  views = views_with([1s, 1s, 1s], "a")[..2] + views_with([1s, 1s, 1s], "b")[2..]
  expect set_aside(views, 4) == Traffic { human: views }
}

test "sliding minimums match those of each window" (seconds: List<u8>, extra_width: u8) {
  values = seconds.map(second => 1s * (second % 8))
  width = 1 + Int(extra_width % 10)
  minimums = sliding_minimums(values, width)
  expect minimums.size == max(values.size - width + 1, 0)
  for at, minimum in minimums { expect values[at..at + width].min() == minimum }
}
