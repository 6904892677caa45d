// The lemmas behind the claims in robots.stet.
part of robots

// The positions are in order within `from..to`, their values rise, and each has the least value
// since the one before it.
spec fn are_rising(positions: [Int], values: [Duration], from: Int, to: Int) -> Bool {
  0 <= from <= to <= values.size
    and (every position in positions { from <= position < to })
    and (every j in 0..positions.size {
      every i in 0..j {
        positions[i] < positions[j] and values[positions[i]] < values[positions[j]]
      }
    })
    and every i, position in positions {
      every at in from..position {
        values[at] >= values[position] or i > 0 and at <= positions[i - 1]
      }
    }
}

spec fn are_a_cookie_of(views: [View], log: [View]) -> Bool {
  views.size > 0 and identical(views, log.filter(view => view.cookie == views[0].cookie))
}

// The first views are sorted, and still are if any of the others are added after them.
spec fn stay_sorted(views: [View], more: [View]) -> Bool {
  views.is_sorted() and every view in views {
    every later in more { view <= later }
  }
}

proof fn count_by_chunks(chunks: [[View]], view: View) {
  claim chunks.sum(chunk => chunk.count_of(view)) == chunks.flat_map(chunk => chunk).count_of(view)
}

proof fn first_is_least(positions: [Int], values: [Duration], from: Int, to: Int, at: Int) {
  require are_rising(positions, values, from, to), positions.last() == to - 1, from <= at < to

  claim values[positions[0]] <= values[at]

  if positions.find_where(position => position >= at) is some(next) {
    prove values[positions[0]] <= values[positions[next]] <= values[at]
  }
}

// Looking up a view's beat among its own cookie's tells whether it has a rhythm in the whole log.
proof fn beat_decides(view: View, at: Int, views: [View], log: [View], run_length: RunLength) {
  spec times = times_of(views)
  spec beats = times.deduped()

  require views.is_sorted(), are_a_cookie_of(views, log), views.has(view)
  require 0 <= at < beats.size, beats[at] == view.time

  claim has_rhythm(view, log, run_length) == is_in_even_run(at, beats, run_length)

  prove every other in views { other.cookie == views[0].cookie }
  prove times.is_sorted()
  same_members_sorted(beats, in_order(times), (a, b) => a < b)
  prove identical(beats, beats_of(views[0].cookie, log))
  prove every j in 0..beats.size {
    every i in 0..j { beats[i] < beats[j] }
  }
}

// The order of a log's views makes no difference to who has a rhythm.
pub proof fn rhythm_ignores_order(a: [View], b: [View], run_length: RunLength) {
  require is_permutation(a, b)

  claim every view: View {
    has_rhythm(view, a, run_length) == has_rhythm(view, b, run_length)
  } by {
    first = a.filter(other => other.cookie == view.cookie)
    second = b.filter(other => other.cookie == view.cookie)
    prove is_permutation(times_of(first), times_of(second))
    same_members_sorted(in_order(times_of(first)), in_order(times_of(second)), (x, y) => x < y)
  }
}

// The views that are kept are just those with no rhythm.
pub proof fn people_are_kept(traffic: Traffic, views: [View], run_length: RunLength) {
  require traffic.follows_rhythm(views, run_length)
  require every view: View { traffic.times_in(view) == views.count_of(view) }

  claim every view in traffic.human { views.has(view) }

  claim every view in views {
    if not has_rhythm(view, views, run_length) { traffic.human.has(view) }
  }
}
