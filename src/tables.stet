// Totals a report, with a row for each day or each page.
import time { Date }
import zone { Zone }
import ./counts { Counts }
import ./days
import ./events { View }
import ./marks { MarkedView }
import ./pauses { Pause }
import ./stitch { Report }

pub type Grouping = day(Zone) | page

// What the views in a row have in common.
pub type Label = day(Date) | page(Text)

pub data Row { label: Label, counts: Counts }
pub data Table { grouping: Grouping, rows: List<Row>, total: Counts }

fn label_of(view: View, grouping: Grouping) -> Label {
  match grouping {
    :day(clocks) => :day(days.date_of(view.time, clocks))
    :page => :page(view.page)
  }
}

// Days go earliest first. Pages go by most visits, and then by their bytes.
fn Row.order(self) -> (Int, Str) {
  match @label {
    :day(date) => (date.day_number(), "")
    :page(page) => (-@counts.visits, page)
  }
}

// Fails with the earliest time that has no date.
fn check_dates(views: [MarkedView], clocks: Zone) {
  dateless = views.filter(each => not days.has_date(each.view.time, clocks))
  if dateless.min_by(each => each.view.time) is some(first) {
    fail days.OutOfRange { time: first.view.time }
  }
}

// `pause` is the one that the report was stitched with.
pub fn tabulate(report: Report, pause: Pause, grouping: Grouping) -> Table {
  views = marks.mark(report, pause)
  if grouping is :day(clocks) { check_dates(views, clocks) }
  var rows = views
    .group_by(each => label_of(each.view, grouping))
    .map((label, group) => Row { label, counts: counts.count(group) })
  rows.sort_by(row => row.order())
  Table { grouping, rows, total: counts.count(views) }
}
