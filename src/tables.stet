// Totals a report, with a row for each day or each page.
import time { Date }
import zone { Zone }
import ./counts { Counts }
import ./days
import ./events { Events, Sign, View }
import ./marks { MarkedView }
import ./pages
import ./pauses { Pause }
import ./stale { is_stale }
import ./stitch { Report, Rules }

part proofs/tables

pub type Grouping = day(Zone) | page | merged_page

// A row's name, or its key.
pub type Label = day(Date) | page(Text)

pub data Row { label: Label, counts: Counts }
pub data Table { grouping: Grouping, rows: List<Row>, total: Counts }

// What the views in a row have in common. It's also the row's label, unless pages are merged.
fn key_of(view: View, grouping: Grouping) -> Label {
  match grouping {
    :day(clocks) => :day(days.date_of(view.time, clocks))
    :page => :page(view.page)
    :merged_page => :page(pages.key_of(pages.path_of(view.page)))
  }
}

// The key that a row's label stands for.
spec fn Row.key(self, grouping: Grouping) -> Label {
  if grouping is :merged_page and @label is :page(path) { return :page(pages.key_of(path)) }
  @label
}

// Days go earliest first. Pages go by most visits, and then by their bytes.
fn Row.order(self) -> (Int, Str) {
  match @label {
    :day(date) => (date.day_number(), "")
    :page(page) => (-@counts.visits, page)
  }
}

// Fails with the earliest time that has no date.
fn check_dates(views: [MarkedView], clocks: Zone) {
  claim fails == any each in views { not days.has_date(each.view.time, clocks) }

  dateless = views.filter(each => not days.has_date(each.view.time, clocks))
  if dateless.min_by(each => each.view.time) is some(first) {
    fail days.OutOfRange { time: first.view.time }
  }
}

// The rows' visits and views add up to the total's.
spec fn add_up_to(rows: [Row], total: Counts) -> Bool {
  rows.sum(row => row.counts.visits) == total.visits
    and rows.sum(row => row.counts.views) == total.views
    and rows.sum(row => row.counts.robot_views) == total.robot_views
}

spec fn is_earlier_in(row: Row, view: View, other: View) -> Bool {
  key_of(view, :merged_page) == row.key(:merged_page) and view.time_order() < other.time_order()
}

// The merged row's name is this view's path, or / for an empty one, and it has no earlier view.
spec fn names_row(first: View, row: Row, report: Report) -> Bool {
  row.label == :page(pages.name_of(first.page))
    and not marks.has_view(report, view => is_earlier_in(row, view, first))
}

spec fn is_named_by_first(row: Row, report: Report) -> Bool {
  marks.has_view(report, view => names_row(view, row, report))
}

// The earliest view names the row. If the first line did, shuffling the log could change a table.
fn merged_label(views: [MarkedView]) -> Label {
  claim is_first_path(result, views)

  first = views.min_by(each => each.view.time_order()) else panic("a row has a view")
  :page(pages.name_of(first.view.page))
}

fn count_row(key: Label, views: [MarkedView], grouping: Grouping) -> Row {
  proved require views.size > 0, every each in views { key_of(each.view, grouping) == key }

  claim result.key(grouping) == key and result.counts.are_of(views)
  claim if grouping is :merged_page { is_first_path(result.label, views) }

  Row {
    label: if grouping is :merged_page { merged_label(views) } else { key },
    counts: counts.count(views),
  }
}

fn count_rows(views: [MarkedView], grouping: Grouping) -> List<Row> {
  claim are_rows_of(result, views, grouping)
  claim if grouping is :merged_page { have_first_paths(result, views) }

  groups = views.group_by(each => key_of(each.view, grouping))
  prove every key, group in groups {
    identical(group, views.filter(each => key_of(each.view, grouping) == key))
  }

  var rows = List<Row>()
  rows.reserve(groups.size)
  for key, group in groups {
    invariant rows.all_distinct(each => each.key(grouping))
    invariant every done in rows { not _rest.has(done.key(grouping)) }
    invariant every each in views {
      _rest.has(key_of(each.view, grouping))
        or any done in rows { done.key(grouping) == key_of(each.view, grouping) }
    }

    invariant every done in rows {
      done.counts.are_of(views.filter(each => key_of(each.view, grouping) == done.key(grouping)))
    }

    invariant if grouping is :merged_page { have_first_paths(rows, views) }

    row = count_row(key, group, grouping)
    prove identical(group, views.filter(each => key_of(each.view, grouping) == key))
    prove if grouping is :merged_page { identical(group, merged_into(row, views)) }
    prove if grouping is :merged_page { is_first_path(row.label, merged_into(row, views)) }
    rows.push(row)
  }

  rows
}

// `pause` is the one that the report was stitched with.
pub fn tabulate(report: Report, pause: Pause, grouping: Grouping) -> Table {
  // The only report that gets no table is one with a view that has no date.
  claim never panics
  claim fails
    == (grouping is :day(clocks)
      and marks.has_view(report, view => not days.has_date(view.time, clocks)))

  // Every row explains its whole difference from the count by cookie.
  claim if succeeds {
    result.total.reconcile() and every row in result.rows { row.counts.reconcile() }
  }

  // Each row counts what the report has on its day or page, and the total counts all of it.
  claim if succeeds {
    every row in result.rows {
      row.counts.agree_with(report, view => key_of(view, grouping) == row.key(grouping))
    }
  }

  claim if succeeds { result.total.agree_with(report, _ => true) }

  // No day or page has two rows, and no session or view is left out or counted twice.
  claim if succeeds { result.rows.all_distinct(row => row.key(grouping)) }
  claim if succeeds { add_up_to(result.rows, result.total) }

  // A merged row has the spelling of its first view.
  claim if succeeds and grouping is :merged_page {
    every row in result.rows { is_named_by_first(row, report) }
  }

  // No merged row is left without a name.
  claim if succeeds and grouping is :merged_page {
    every row in result.rows { row.label != :page("") }
  }

  views = marks.mark(report, pause)
  if grouping is :day(clocks) {
    proof marks.have_the_same_views(views, report, view => not days.has_date(view.time, clocks))
    check_dates(views, clocks)
  }

  var rows = count_rows(views, grouping)
  total = counts.count(views)
  proof counts.total_is_true(total, views, report)
  proof rows_add_up(rows, total, views, grouping)
  prove every row in rows {
    row.counts.reconcile()
      and row.counts.agree_with(report, view => key_of(view, grouping) == row.key(grouping))
  } by {
    counts.row_is_true(
      row.counts,
      views,
      report,
      view => key_of(view, grouping) == row.key(grouping),
    )
  }

  prove every row in rows {
    if grouping is :merged_page { is_named_by_first(row, report) }
  } by {
    if grouping is :merged_page { name_is_true(row, views, report) }
  }

  rows.sort_by(row => row.order())
  Table { grouping, rows, total }
}

// Shuffling the input doesn't change a table.
pub proof fn order_is_ignored(a: Events, b: Events, rules: Rules, grouping: Grouping) {
  require is_permutation(a.views, b.views), is_permutation(a.signs, b.signs)

  claim if tabulate(stitch.stitch(a, rules), rules.pause, grouping) returns first
      and tabulate(stitch.stitch(b, rules), rules.pause, grouping) returns second {
    first.rows == second.rows and first.total == second.total
  }

  stitch.order_is_ignored(a, b, rules)
}

// Adding a late or a repeat sign-out doesn't change a table.
pub proof fn stale_sign_out_is_ignored(
  a: Events,
  b: Events,
  added: Sign,
  rules: Rules,
  grouping: Grouping,
) {
  require is_stale(added, a.signs)
  require is_permutation(a.views, b.views), is_permutation(a.signs + [added], b.signs)

  claim if tabulate(stitch.stitch(a, rules), rules.pause, grouping) returns first
      and tabulate(stitch.stitch(b, rules), rules.pause, grouping) returns second {
    first.rows == second.rows and first.total == second.total
  }

  stitch.stale_sign_out_is_ignored(a, b, added, rules)
}

// Merging pages doesn't change the total.
pub proof fn merging_keeps_the_total(report: Report, pause: Pause) {
  claim if tabulate(report, pause, :page) returns apart
      and tabulate(report, pause, :merged_page) returns merged {
    merged.total == apart.total
  }
}
