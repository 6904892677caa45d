// Finds traffic with a robot's regular rhythm.
import ./events { View }

// How many evenly spaced beats in a row make a robot. A beat is an instant with any views on a
// cookie. It takes three to have two gaps to compare.
pub type RunLength = Int where it >= 3, "must be at least 3"

// Without this limit, someone who reads one page at about nine each morning would be a robot.
const max_jitter = 5s

// Views on one cookie that were set aside, in order of time.
pub data Robot { views: List<View> } where not views.is_empty()

pub fn Robot.first(self) -> read View { @views[0] }
pub fn Robot.duration(self) -> Duration { @views[@views.size - 1].time - @first().time }

pub data Traffic { human: List<View> = [], robots: List<Robot> = [] }

pub spec fn times_in(robots: [Robot], view: View) -> Int {
  robots.sum(robot => robot.views.count_of(view))
}

pub spec fn Traffic.times_in(self, view: View) -> Int {
  @human.count_of(view) + times_in(@robots, view)
}

fn is_regular(shortest_gap: Duration, longest_gap: Duration) -> Bool {
  longest_gap - shortest_gap <= min(shortest_gap / 10, max_jitter)
}

// Returns the least of each `width` values in a row, in a time that doesn't grow with `width`.
fn sliding_minimums(values: [Duration], width: Int) -> List<Duration> {
  var minimums = List<Duration>()
  var rising = Deque<Int>()  // The positions whose values are below all that follow them so far.
  for at, value in values {
    while rising.last() is some(last) and values[last] >= value { _ = rising.pop_back() }
    rising.push_back(at)
    if rising[0] <= at - width { _ = rising.pop_front() }
    if at >= width - 1 { minimums.push(values[rising[0]]) }
  }

  minimums
}

// Says, for each beat, whether it's among `run_length` in a row that are regular.
fn mark_regular(beats: [Moment], run_length: RunLength) -> List<Bool> {
  var marks = List.filled(beats.size, false), marked_until = 0
  if beats.size < run_length { return marks }

  gaps = List.filled_by(beats.size - 1, at => beats[at + 1] - beats[at])
  shortest = sliding_minimums(gaps, run_length - 1)
  longest = sliding_minimums(gaps.map(gap => -gap), run_length - 1).map(gap => -gap)
  for start in 0..shortest.size {
    if is_regular(shortest[start], longest[start]) {
      marks[max(start, marked_until)..start + run_length].fill(true)
      marked_until = start + run_length
    }
  }

  marks
}

// Adds one cookie's views. Only the regular stretches are set aside, so a person who leaves a page
// refreshing itself keeps the rest of their visit.
fn Traffic.add_cookie(edit self, views: [View], run_length: RunLength) {
  claim every view: View {
    @times_in(view) == old @times_in(view) + views.count_of(view)
  }

  var beats: List<Moment> = views.map(view => view.time)
  beats.dedup()
  marks = mark_regular(beats, run_length)
  is_robot = views.map(view => marks[beats.partition_point(beat => beat < view.time)])

  var start = 0
  for at in 0..views.size {
    invariant start <= at and (at < views.size or start == at)
    invariant every view: View {
      @times_in(view) == old @times_in(view) + views[..start].count_of(view)
    }

    end = at + 1
    if end < views.size and is_robot[end] == is_robot[start] { continue }
    if is_robot[start] {
      @robots.push(Robot { views: copy views[start..end] })
    } else {
      @human.extend(views[start..end])
    }

    start = end
  }
}

// Splits views into people's and robots', and keeps their order.
pub fn set_aside(views: [View], run_length: RunLength) -> Traffic {
  require views.is_sorted()

  claim every view: View { result.times_in(view) == views.count_of(view) }

  var traffic = Traffic {}
  cookies = views.chunks_by(view => view.cookie)
  for at, on_cookie in cookies {
    invariant every view: View {
      traffic.times_in(view) == cookies[..at].sum(chunk => chunk.count_of(view))
    }

    traffic.add_cookie(on_cookie, run_length)
  }

  prove every view: View {
    cookies.sum(chunk => chunk.count_of(view)) == views.count_of(view)
  } by {
    count_by_chunks(cookies, view)
  }

  traffic
}

proof fn count_by_chunks(chunks: [[View]], view: View) {
  claim chunks.sum(chunk => chunk.count_of(view)) == chunks.flat_map(chunk => chunk).count_of(view)
}
