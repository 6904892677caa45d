import time
import ./events { Events, View }
import ./pauses { Pause }
import ./samples { combined, on_cookie }
import ./stitch { Rules, stitch }

fn total(logs: [Events], pause: Pause = 30m) -> Counts {
  report = stitch(combined(logs), Rules { pause, robot_run: 3 })
  count(marks.mark(report, pause))
}

fn reconciliation(logs: [Events]) -> (Int, Int, Int, Int, Int) {
  counts = total(logs)
  (counts.visits, counts.by_cookie, counts.less_robots, counts.less_joined, counts.plus_split)
}

test "an account is counted once, however many visits it makes" {
  counts = total([on_cookie("c", "0+ann 1/ 2/ 60/"), on_cookie("d", "0/"), on_cookie("e", "0/")])
  expect (counts.visits, counts.accounts, counts.anonymous, counts.bounces) == (4, 1, 2, 3)
}

test "a duplicate view is another view, so it's no bounce, but it's just one exit" {
  counts = total([on_cookie("c", "0/ 0/")])
  expect (counts.views, counts.bounces, counts.exits, counts.by_cookie) == (2, 0, 1, 1)
}

test "each difference from the count by cookie has its column" {
  expect reconciliation([on_cookie("c", "0/ 1/ 2/")]) == (0, 1, 1, 0, 0)
  expect reconciliation([on_cookie("c", "0+ann 1/"), on_cookie("d", "0+ann 2/")]) == (1, 2, 0, 1, 0)
  expect reconciliation([on_cookie("c", "0+ann 1/ 2+bob 3/")]) == (2, 1, 0, 0, 1)
  expect reconciliation([on_cookie("c", "0/ 1/ 2/ 7/")]) == (1, 1, 1, 0, 1)
}

fn two_views(cookie: Str, start: Moment, duration: Duration) -> Events {
  Events {
    views: [
      View { cookie, time: start, page: "/" },
      View { cookie, time: start + duration, page: "/" },
    ],
  }
}

test "the mean is of exact durations, and is rounded down once" {
  (second, mean) = each((400ms, 1), (399_999us, 0))
  logs = [two_views("c", Moment.epoch(), 1600ms), two_views("d", Moment.epoch(), second)]
  expect total(logs).mean_seconds == mean
  expect total([]).mean_seconds is none
}

test "the mean of many very long sessions is exact" {
  start = Moment.from_ms(time.min_millis)
  duration = Moment.from_ms(time.max_millis) - start
  logs = List.filled_by(100, at => two_views("c{at}", start, duration))
  expect total(logs, pause: duration + 1s).mean_seconds == 315_569_519_999
}
