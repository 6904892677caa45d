// Totals a report, with a row for each page.
import ./counts { Counts }
import ./events { View }
import ./marks
import ./pauses { Pause }
import ./stitch { Report }

pub type Grouping = page

// What the views in a row have in common.
pub type Label = page(Text)

pub data Row { label: Label, counts: Counts }
pub data Table { grouping: Grouping, rows: List<Row>, total: Counts }

fn label_of(view: View, grouping: Grouping) -> Label {
  match grouping {
    :page => :page(view.page)
  }
}

// Pages go by most visits, and then by their bytes.
fn Row.order(self) -> (Int, Str) {
  match @label {
    :page(page) => (-@counts.visits, page)
  }
}

// `pause` is the one that the report was stitched with.
pub fn tabulate(report: Report, pause: Pause, grouping: Grouping) -> Table {
  views = marks.mark(report, pause)
  var rows = views
    .group_by(each => label_of(each.view, grouping))
    .map((label, group) => Row { label, counts: counts.count(group) })
  rows.sort_by(row => row.order())
  Table { grouping, rows, total: counts.count(views) }
}
