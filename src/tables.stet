// Totals a report, with a row for each day or each page.
import time { Date }
import zone { Zone }
import ./counts { Counts }
import ./days
import ./events { Events, View }
import ./marks { MarkedView }
import ./pages
import ./pauses { Pause }
import ./stitch { Report, Rules }

part proofs/tables

pub type Grouping = day(Zone) | page | merged_page

// A row's name, or its key.
pub type Label = day(Date) | page(Text)

pub data Row { label: Label, counts: Counts }
pub data Table { grouping: Grouping, rows: List<Row>, total: Counts }

// What the views in a row have in common. It's also the row's label, unless pages are merged.
fn key_of(view: View, grouping: Grouping) -> Label {
  match grouping {
    :day(clocks) => :day(days.date_of(view.time, clocks))
    :page => :page(view.page)
    :merged_page => :page(pages.key_of(pages.path_of(view.page)))
  }
}

// The key that a row's label stands for.
spec fn Row.key(self, grouping: Grouping) -> Label {
  if grouping is :merged_page and @label is :page(path) { return :page(pages.key_of(path)) }
  @label
}

// Days go earliest first. Pages go by most visits, and then by their bytes.
fn Row.order(self) -> (Int, Str) {
  match @label {
    :day(date) => (date.day_number(), "")
    :page(page) => (-@counts.visits, page)
  }
}

// Fails with the earliest time that has no date.
fn check_dates(views: [MarkedView], clocks: Zone) {
  claim fails == any each in views { not days.has_date(each.view.time, clocks) }

  dateless = views.filter(each => not days.has_date(each.view.time, clocks))
  if dateless.min_by(each => each.view.time) is some(first) {
    fail days.OutOfRange { time: first.view.time }
  }
}

// The rows' visits and views add up to the total's.
spec fn add_up_to(rows: [Row], total: Counts) -> Bool {
  rows.sum(row => row.counts.visits) == total.visits
    and rows.sum(row => row.counts.views) == total.views
    and rows.sum(row => row.counts.robot_views) == total.robot_views
}

// The earliest view names the row. If the first line did, shuffling the log could change a table.
fn merged_label(views: [MarkedView]) -> Label {
  first = views.min_by(each => each.view.time_order()) else panic("a row has a view")
  :page(pages.path_of(first.view.page))
}

fn count_rows(views: [MarkedView], grouping: Grouping) -> List<Row> {
  claim are_rows_of(result, views, grouping)

  groups = views.group_by(each => key_of(each.view, grouping))
  groups.map((key, group) => Row {
    label: if grouping is :merged_page { merged_label(group) } else { key },
    counts: counts.count(group),
  })
}

// `pause` is the one that the report was stitched with.
pub fn tabulate(report: Report, pause: Pause, grouping: Grouping) -> Table {
  // The only report that gets no table is one with a view that has no date.
  claim never panics
  claim fails
    == (grouping is :day(clocks)
      and marks.has_view(report, view => not days.has_date(view.time, clocks)))

  // Every row explains its whole difference from the count by cookie.
  claim if succeeds {
    result.total.reconcile() and every row in result.rows { row.counts.reconcile() }
  }

  // Each row counts what the report has on its day or page, and the total counts all of it.
  claim if succeeds {
    every row in result.rows {
      row.counts.agree_with(report, view => key_of(view, grouping) == row.key(grouping))
    }
  }

  claim if succeeds { result.total.agree_with(report, _ => true) }

  // No day or page has two rows, and no session or view is left out or counted twice.
  claim if succeeds { result.rows.all_distinct(row => row.key(grouping)) }
  claim if succeeds { add_up_to(result.rows, result.total) }

  views = marks.mark(report, pause)
  if grouping is :day(clocks) {
    proof marks.have_the_same_views(views, report, view => not days.has_date(view.time, clocks))
    check_dates(views, clocks)
  }

  var rows = count_rows(views, grouping)
  total = counts.count(views)
  proof counts.total_is_true(total, views, report)
  proof rows_add_up(rows, total, views, grouping)
  prove every row in rows {
    row.counts.reconcile()
      and row.counts.agree_with(report, view => key_of(view, grouping) == row.key(grouping))
  } by {
    counts.row_is_true(
      row.counts,
      views,
      report,
      view => key_of(view, grouping) == row.key(grouping),
    )
  }

  rows.sort_by(row => row.order())
  Table { grouping, rows, total }
}

// Shuffling the input doesn't change a table.
pub proof fn order_is_ignored(a: Events, b: Events, rules: Rules, grouping: Grouping) {
  require is_permutation(a.views, b.views), is_permutation(a.signs, b.signs)

  claim if tabulate(stitch.stitch(a, rules), rules.pause, grouping) returns first
      and tabulate(stitch.stitch(b, rules), rules.pause, grouping) returns second {
    first.rows == second.rows and first.total == second.total
  }

  stitch.order_is_ignored(a, b, rules)
}
