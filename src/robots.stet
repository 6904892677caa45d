// Finds traffic with a robot's regular rhythm.
import ./events { Id, View }

part proofs/robots

// How many evenly spaced beats in a row make a robot. A beat is an instant with any views on a
// cookie. It takes three to have two gaps to compare.
pub type RunLength = Int where it >= 3, "must be at least 3"

// Without this limit, someone who reads one page at about nine each morning would be a robot.
const max_jitter = 5s

// Views on one cookie that were set aside, in order of time.
pub data Robot { views: List<View> } where not views.is_empty()

pub fn Robot.first(self) -> read View { @views[0] }
pub fn Robot.duration(self) -> Duration { @views[@views.size - 1].time - @first().time }

pub data Traffic { human: List<View> = [], robots: List<Robot> = [] }

pub spec fn times_in(robots: [Robot], view: View) -> Int {
  robots.sum(robot => robot.views.count_of(view))
}

pub spec fn Traffic.times_in(self, view: View) -> Int {
  @human.count_of(view) + times_in(@robots, view)
}

spec fn times_of(views: [View]) -> [Moment] { views.map(view => view.time) }

// Each of the times once, in order.
spec fn in_order(times: [Moment]) -> [Moment] {
  decreases times.size
  claim result.strictly_sorted((a, b) => a < b)
  claim every time in result { times.has(time) }
  claim every time in times { result.has(time) }

  last = times.last() else return []
  others = in_order(times[..times.size - 1])
  others.filter(time => time < last) + [last] + others.filter(time => time > last)
}

// The instants at which a cookie has any views.
spec fn beats_of(cookie: Id, views: [View]) -> [Moment] {
  in_order(times_of(views.filter(view => view.cookie == cookie)))
}

spec fn gap_after(at: Int, beats: [Moment]) -> Int {
  if 0 <= at < beats.size - 1 { beats[at + 1].micros() - beats[at].micros() } else { 0 }
}

// No gap in this run of beats exceeds another by more than a tenth of it, or by more than 5
// seconds.
spec fn is_even_run(beats: [Moment], start: Int, length: Int) -> Bool {
  every a in start..start + length - 1 {
    every b in start..start + length - 1 {
      excess = gap_after(a, beats) - gap_after(b, beats)
      10 * excess <= gap_after(b, beats) and excess <= 5_000_000
    }
  }
}

spec fn is_in_even_run(at: Int, beats: [Moment], length: Int) -> Bool {
  any start in 0..beats.size - length + 1 {
    start <= at < start + length and is_even_run(beats, start, length)
  }
}

// The view is among `run_length` evenly spaced beats in a row on its cookie.
pub spec fn has_rhythm(view: View, views: [View], run_length: RunLength) -> Bool {
  opaque
  beats = beats_of(view.cookie, views)
  any at in 0..beats.size {
    beats[at] == view.time and is_in_even_run(at, beats, run_length)
  }
}

// What's set aside has a rhythm in these views, and what's kept has none.
pub spec fn Traffic.follows_rhythm(self, views: [View], run_length: RunLength) -> Bool {
  (every view in @human { not has_rhythm(view, views, run_length) }) and every robot in @robots {
    every view in robot.views {
      view.cookie == robot.views[0].cookie and has_rhythm(view, views, run_length)
    }
  }
}

fn is_regular(shortest_gap: Duration, longest_gap: Duration) -> Bool {
  longest_gap - shortest_gap <= min(shortest_gap / 10, max_jitter)
}

spec fn is_least(least: Duration, values: [Duration], start: Int, width: Int) -> Bool {
  0 <= start <= values.size - width
    and (every at in start..start + width { least <= values[at] })
    and any at in start..start + width { least == values[at] }
}

// Returns the least of each `width` values in a row, in a time that doesn't grow with `width`.
fn sliding_minimums(values: [Duration], width: Int) -> List<Duration> {
  proved require width >= 1

  claim result.size == max(values.size - width + 1, 0)
  claim every start, least in result { is_least(least, values, start, width) }

  var minimums = List<Duration>()
  var rising = Deque<Int>()  // The positions whose values are below all that follow them so far.
  for at, value in values {
    invariant minimums.size == max(at - width + 1, 0)

    // Each window so far got its least value.
    invariant every start, least in minimums { is_least(least, values, start, width) }

    // The first of `rising` has the latest window's least value, and the rest wait their turn.
    invariant are_rising(rising.items(), values, max(at - width, 0), at)
    invariant at == 0 or rising.items().last() == at - 1

    while rising.last() is some(last) and values[last] >= value {
      invariant are_rising(rising.items(), values, max(at - width, 0), at)
      invariant every skipped in max(at - width, 0)..at {
        values[skipped] >= value or rising.items().last() is some(top) and skipped <= top
      }

      _ = rising.pop_back()
    }

    rising.push_back(at)
    if rising[0] <= at - width { _ = rising.pop_front() }
    prove are_rising(rising.items(), values, max(at - width + 1, 0), at + 1)
    prove every inside in max(at - width + 1, 0)..at + 1 {
      values[rising[0]] <= values[inside]
    } by {
      first_is_least(rising.items(), values, max(at - width + 1, 0), at + 1, inside)
    }

    if at >= width - 1 { minimums.push(values[rising[0]]) }
  }

  minimums
}

// Says, for each beat, whether it's among `run_length` in a row that are regular.
fn find_regular_beats(beats: [Moment], run_length: RunLength) -> List<Bool> {
  proved require beats.is_sorted()

  claim result.size == beats.size
  claim every at, is_in_run in result { is_in_run == is_in_even_run(at, beats, run_length) }

  var in_run = List.filled(beats.size, false), filled_until = 0
  if beats.size < run_length { return in_run }

  gaps = List.filled_by(beats.size - 1, at => beats[at + 1] - beats[at])
  shortest = sliding_minimums(gaps, run_length - 1)
  longest = sliding_minimums(gaps.map(gap => -gap), run_length - 1).map(gap => -gap)
  for start in 0..shortest.size {
    invariant in_run.size == beats.size and filled_until <= min(start + run_length, beats.size)
    invariant every at in start..filled_until { in_run[at] }
    invariant every at, is_in_run in in_run {
      is_in_run == any earlier in 0..start {
        earlier <= at < earlier + run_length and is_even_run(beats, earlier, run_length)
      }
    }

    prove is_regular(shortest[start], longest[start]) == is_even_run(beats, start, run_length)
    if is_regular(shortest[start], longest[start]) {
      in_run[max(start, filled_until)..start + run_length].fill(true)
      filled_until = start + run_length
    }
  }

  in_run
}

fn find_beat(time: Moment, beats: [Moment]) -> Int {
  claim if beats.is_sorted() and beats.has(time) { beats.get(result) == time }

  beats.partition_point(beat => beat < time)
}

// Says, for each of one cookie's views, whether it's a robot's.
fn find_robot_views(views: [View], run_length: RunLength) -> List<Bool> {
  proved require views.is_sorted(), every view in views { view.cookie == views[0].cookie }

  claim result.size == views.size
  claim every log: List<View> {
    if are_a_cookie_of(views, log) {
      every at, view in views { result[at] == has_rhythm(view, log, run_length) }
    }
  }

  var beats: List<Moment> = views.map(view => view.time)
  beats.dedup()
  in_run = find_regular_beats(beats, run_length)
  is_robot = views.map(view => in_run[find_beat(view.time, beats)])
  prove every log: List<View> {
    if are_a_cookie_of(views, log) {
      every at, view in views { is_robot[at] == has_rhythm(view, log, run_length) }
    }
  } by {
    prove every at, view in views { is_robot[at] == has_rhythm(view, log, run_length) } by {
      beat = find_beat(view.time, beats)
      beat_decides(view, beat, views, log, run_length)
    }
  }

  is_robot
}

// Adds one cookie's views. Only the regular stretches are set aside, so a person who leaves a page
// refreshing itself keeps the rest of their visit.
fn Traffic.add_cookie(edit self, views: [View], run_length: RunLength) {
  proved require views.is_sorted(), every view in views { view.cookie == views[0].cookie }

  claim every view: View {
    @times_in(view) == old @times_in(view) + views.count_of(view)
  }

  claim every log: List<View> {
    if are_a_cookie_of(views, log) and (old self).follows_rhythm(log, run_length) {
      @follows_rhythm(log, run_length)
    }
  }

  claim every view in @human { (old @human).has(view) or views.has(view) }
  claim if stay_sorted(old @human, views) { @human.is_sorted() }

  is_robot = find_robot_views(views, run_length)
  var start = 0
  for at in 0..views.size {
    invariant start <= at and (at < views.size or start == at)
    invariant every view: View {
      @times_in(view) == old @times_in(view) + views[..start].count_of(view)
    }

    invariant if stay_sorted(old @human, views) { stay_sorted(@human, views[start..]) }
    invariant every inside in start..min(at + 1, views.size) { is_robot[inside] == is_robot[start] }

    end = at + 1
    if end < views.size and is_robot[end] == is_robot[start] { continue }
    if is_robot[start] {
      @robots.push(Robot { views: copy views[start..end] })
    } else {
      @human.extend(views[start..end])
    }

    start = end
  }
}

// Splits views into people's and robots', and keeps their order.
pub fn set_aside(views: [View], run_length: RunLength) -> Traffic {
  require views.is_sorted()

  claim every view: View { result.times_in(view) == views.count_of(view) }
  claim result.follows_rhythm(views, run_length)
  claim result.human.is_sorted()

  var traffic = Traffic {}
  cookies = views.chunks_by(view => view.cookie)
  proof events.cookies_are_whole(views)
  for at, on_cookie in cookies {
    invariant traffic.follows_rhythm(views, run_length)
    invariant traffic.human.is_sorted()
    invariant every view in traffic.human {
      every later in at..cookies.size { view.cookie < cookies[later][0].cookie }
    }

    invariant every view: View {
      traffic.times_in(view) == cookies[..at].sum(chunk => chunk.count_of(view))
    }

    prove are_a_cookie_of(on_cookie, views)
    traffic.add_cookie(on_cookie, run_length)
  }

  prove every view: View {
    cookies.sum(chunk => chunk.count_of(view)) == views.count_of(view)
  } by {
    count_by_chunks(cookies, view)
  }

  traffic
}
