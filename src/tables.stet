// Totals a report, with a row for each day or each page.
import time { Date }
import zone { Zone }
import ./counts { Counts }
import ./days
import ./events { Events, Sign, View }
import ./marks { MarkedView }
import ./pages
import ./pauses { Pause }
import ./stale { is_stale }
import ./stitch { Report, Rules }

part proofs/tables

pub type Grouping = day(Zone) | page | merged_page

// What the views in a row have in common. It's only compared, and never shown.
pub type RowKey = day(Date) | page(Text) | merged_page(Text)

// What a row is called when it's printed.
pub type RowName = day(Date) | page(Text)

// Only the claims need a row's key, so it isn't stored.
pub data Row { key: ProofOnly<RowKey>, name: RowName, counts: Counts }
pub data Table { grouping: Grouping, rows: List<Row>, total: Counts }

fn key_of(view: View, grouping: Grouping) -> RowKey {
  match grouping {
    :day(clocks) => :day(days.date_of(view.time, clocks))
    :page => :page(view.page)
    :merged_page => :merged_page(pages.key_of(pages.path_of(view.page)))
  }
}

// Days go earliest first. Pages go by most visits, and then by their bytes.
fn Row.order(self) -> (Int, Str) {
  match @name {
    :day(date) => (date.day_number(), "")
    :page(page) => (-@counts.visits, page)
  }
}

// Fails with the earliest time that has no date.
fn check_dates(views: [MarkedView], clocks: Zone) {
  claim fails == any each in views { not days.has_date(each.view.time, clocks) }

  dateless = views.filter(each => not days.has_date(each.view.time, clocks))
  if dateless.min_by(each => each.view.time) is some(first) {
    fail days.OutOfRange { time: first.view.time }
  }
}

// The rows' visits and views add up to the total's.
spec fn add_up_to(rows: [Row], total: Counts) -> Bool {
  rows.sum(row => row.counts.visits) == total.visits
    and rows.sum(row => row.counts.views) == total.views
    and rows.sum(row => row.counts.robot_views) == total.robot_views
}

// What a row is called if this view is its first.
spec fn name_from(view: View, grouping: Grouping) -> RowName {
  match grouping {
    :day(clocks) => :day(days.date_of(view.time, clocks))
    :page => :page(view.page)
    :merged_page => :page(pages.name_of(view.page))
  }
}

spec fn is_earlier_in(row: Row, view: View, other: View, grouping: Grouping) -> Bool {
  key_of(view, grouping) == row.key and view.time_order() < other.time_order()
}

// The view is in the row and gives it its name, and the row has no earlier view.
spec fn names_row(first: View, row: Row, report: Report, grouping: Grouping) -> Bool {
  key_of(first, grouping) == row.key
    and row.name == name_from(first, grouping)
    and not marks.has_view(report, view => is_earlier_in(row, view, first, grouping))
}

spec fn is_named_by_first(row: Row, report: Report, grouping: Grouping) -> Bool {
  marks.has_view(report, view => names_row(view, row, report, grouping))
}

// Only a merged row's views can disagree about its name. The earliest decides, since if the first
// line did, shuffling the log could change a table.
fn row_name(key: RowKey, views: [MarkedView]) -> RowName {
  proved require views.size > 0

  claim every grouping: Grouping {
    if every each in views { key_of(each.view, grouping) == key } {
      is_name_from_first(result, views, grouping)
    }
  }

  proof one_is_first(views)
  match key {
    :day(date) => :day(date)
    :page(page) => :page(page)
    :merged_page(_) => {
      first = views.min_by(each => each.view.time_order()) else panic("a row has a view")
      :page(pages.name_of(first.view.page))
    }
  }
}

fn count_rows(views: [MarkedView], grouping: Grouping) -> List<Row> {
  claim are_rows_of(result, views, grouping)
  claim have_names_from_first(result, views, grouping)

  groups = views.group_by(each => key_of(each.view, grouping))
  prove every key, group in groups { identical(group, views_in(key, views, grouping)) }

  var rows = List<Row>()
  rows.reserve(groups.size)
  for key, group in groups {
    invariant rows.all_distinct(each => each.key)
    invariant every done in rows { not _rest.has(done.key) }
    invariant every each in views {
      _rest.has(key_of(each.view, grouping))
        or any done in rows { done.key == key_of(each.view, grouping) }
    }

    invariant every done in rows { done.counts.are_of(views_in(done.key, views, grouping)) }
    invariant have_names_from_first(rows, views, grouping)

    prove identical(group, views_in(key, views, grouping))
    name = row_name(key, group)
    rows.push(Row { key: proof_only(key), name, counts: counts.count(group) })
  }

  rows
}

// `pause` is the one that the report was stitched with.
pub fn tabulate(report: Report, pause: Pause, grouping: Grouping) -> Table {
  // The only report that gets no table is one with a view that has no date.
  claim never panics
  claim fails
    == (grouping is :day(clocks)
      and marks.has_view(report, view => not days.has_date(view.time, clocks)))

  // Every row explains its whole difference from the count by cookie.
  claim if succeeds {
    result.total.reconcile() and every row in result.rows { row.counts.reconcile() }
  }

  // Each row counts what the report has on its day or page, and the total counts all of it.
  claim if succeeds {
    every row in result.rows {
      row.counts.agree_with(report, view => key_of(view, grouping) == row.key)
    }
  }

  claim if succeeds { result.total.agree_with(report, _ => true) }

  // No day or page has two rows, and no session or view is left out or counted twice.
  claim if succeeds { result.rows.all_distinct(row => row.key) }
  claim if succeeds { add_up_to(result.rows, result.total) }

  // Each row is named by its first view, so a merged row has that view's spelling.
  claim if succeeds {
    every row in result.rows { is_named_by_first(row, report, grouping) }
  }

  // No merged row is left without a name.
  claim if succeeds and grouping is :merged_page {
    every row in result.rows { row.name != :page("") }
  }

  views = marks.mark(report, pause)
  if grouping is :day(clocks) {
    proof marks.have_the_same_views(views, report, view => not days.has_date(view.time, clocks))
    check_dates(views, clocks)
  }

  var rows = count_rows(views, grouping)
  total = counts.count(views)
  proof counts.total_is_true(total, views, report)
  proof rows_add_up(rows, total, views, grouping)
  prove every row in rows {
    row.counts.reconcile()
      and row.counts.agree_with(report, view => key_of(view, grouping) == row.key)
  } by {
    counts.row_is_true(row.counts, views, report, view => key_of(view, grouping) == row.key)
  }

  prove every row in rows { is_named_by_first(row, report, grouping) } by {
    name_is_true(row, views, report, grouping)
  }

  rows.sort_by(row => row.order())
  Table { grouping, rows, total }
}

// Shuffling the input doesn't change a table.
pub proof fn order_is_ignored(a: Events, b: Events, rules: Rules, grouping: Grouping) {
  require is_permutation(a.views, b.views), is_permutation(a.signs, b.signs)

  claim if tabulate(stitch.stitch(a, rules), rules.pause, grouping) returns first
      and tabulate(stitch.stitch(b, rules), rules.pause, grouping) returns second {
    first.rows == second.rows and first.total == second.total
  }

  stitch.order_is_ignored(a, b, rules)
}

// Adding a late or a repeat sign-out doesn't change a table.
pub proof fn stale_sign_out_is_ignored(
  a: Events,
  b: Events,
  added: Sign,
  rules: Rules,
  grouping: Grouping,
) {
  require is_stale(added, a.signs)
  require is_permutation(a.views, b.views), is_permutation(a.signs + [added], b.signs)

  claim if tabulate(stitch.stitch(a, rules), rules.pause, grouping) returns first
      and tabulate(stitch.stitch(b, rules), rules.pause, grouping) returns second {
    first.rows == second.rows and first.total == second.total
  }

  stitch.stale_sign_out_is_ignored(a, b, added, rules)
}

// Merging pages doesn't change the total.
pub proof fn merging_keeps_the_total(report: Report, pause: Pause) {
  claim if tabulate(report, pause, :page) returns apart
      and tabulate(report, pause, :merged_page) returns merged {
    merged.total == apart.total
  }
}
