// The lemmas behind the claims in robots.stet.
part of robots

// The positions are in order within `from..to`, their values rise, and each has the least value
// since the one before it.
spec fn are_rising(positions: [Int], values: [Duration], from: Int, to: Int) -> Bool {
  0 <= from <= to <= values.size
    and (every position in positions { from <= position < to })
    and (every j in 0..positions.size {
      every i in 0..j {
        positions[i] < positions[j] and values[positions[i]] < values[positions[j]]
      }
    })
    and every i, position in positions {
      every at in from..position {
        values[at] >= values[position] or i > 0 and at <= positions[i - 1]
      }
    }
}

spec fn are_a_cookie_of(views: [View], log: [View]) -> Bool {
  views.size > 0 and identical(views, log.filter(view => view.cookie == views[0].cookie))
}

proof fn count_by_chunks(chunks: [[View]], view: View) {
  claim chunks.sum(chunk => chunk.count_of(view)) == chunks.flat_map(chunk => chunk).count_of(view)
}

proof fn first_is_least(positions: [Int], values: [Duration], from: Int, to: Int, at: Int) {
  require are_rising(positions, values, from, to), positions.last() == to - 1, from <= at < to

  claim values[positions[0]] <= values[at]

  if positions.find_where(position => position >= at) is some(next) {
    prove values[positions[0]] <= values[positions[next]] <= values[at]
  }
}

// Looking up a view's beat among its own cookie's tells whether it has a rhythm in the whole log.
proof fn beat_decides(view: View, at: Int, views: [View], log: [View], run_length: RunLength) {
  spec times = times_of(views)
  spec beats = times.deduped()

  require views.is_sorted(), are_a_cookie_of(views, log), views.has(view)
  require 0 <= at < beats.size, beats[at] == view.time

  claim has_rhythm(view, log, run_length) == is_in_even_run(at, beats, run_length)

  prove every other in views { other.cookie == views[0].cookie }
  prove times.is_sorted()
  prove identical(times.sorted(), times)
  prove identical(beats, beats_of(views[0].cookie, log))
  prove every j in 0..beats.size {
    every i in 0..j { beats[i] < beats[j] }
  }
}

// The order of a log's views makes no difference to who has a rhythm.
pub proof fn rhythm_ignores_order(a: [View], b: [View], run_length: RunLength) {
  require is_permutation(a, b), a.size <= Size.max_items()

  claim every view: View {
    has_rhythm(view, a, run_length) == has_rhythm(view, b, run_length)
  } by {
    first = a.filter(other => other.cookie == view.cookie)
    second = b.filter(other => other.cookie == view.cookie)
    prove is_permutation(first, second)
    prove is_permutation(times_of(first), times_of(second))
    one_sorted_order(times_of(first), times_of(second))
    prove identical(beats_of(view.cookie, a), beats_of(view.cookie, b))
  }
}

proof fn one_sorted_order(a: [Moment], b: [Moment]) {
  require is_permutation(a, b), a.size <= Size.max_items(), b.size <= Size.max_items()

  claim identical(a.sorted(), b.sorted())
}
