// A table as text, with a tab between fields.
import io
import printf
import ./counts { Counts }
import ./tables { Grouping, RowName, Table }

// Each column's name, and its value in a row.
fn cells(counts: Counts) -> List<(Str, Int?)> {
  [
    ("visits", counts.visits),
    ("accounts", counts.accounts),
    ("anonymous", counts.anonymous),
    ("bounces", counts.bounces),
    ("mean_seconds", counts.mean_seconds),
    ("exits", counts.exits),
    ("views", counts.views),
    ("robot_views", counts.robot_views),
    ("by_cookie", counts.by_cookie),
    ("less_robots", counts.less_robots),
    ("less_joined", counts.less_joined),
    ("plus_split", counts.plus_split),
  ]
}

table heading(grouping: Grouping) -> Str {
  :day(_)               => "day"
  :page or :merged_page => "page"
}

fn name_text(name: RowName) -> Text {
  match name {
    :day(date) => "{date}"
    // Visitors choose their own pages, which mustn't add a field or a line, or reach a terminal.
    :page(page) => printf.replace_control_chars(page)
  }
}

// An apostrophe stops a spreadsheet from taking a name for a quoted cell or a formula.
fn as_plain_cell(name: Str) -> Text {
  if name.get(0) is some('"' | '=' | '+' | '-' | '@') { "'{name}" } else { name }
}

fn value_text(value: Int?) -> Text {
  if value is some(number) { "{number}" } else { "-" }
}

fn line(name: Str, counts: Counts) -> Text {
  // No row's name opens a quoted cell or a formula in a spreadsheet.
  proved require name.get(0) is not some('"' | '=' | '+' | '-' | '@')

  "{name}\t{cells(counts).map(((_, value)) => value_text(value)).join("\t")}\n"
}

pub fn write(totals: Table, add: fn([u8]) fails io.Error) {
  columns = cells(totals.total).map(((column, _)) => column)
  add("{heading(totals.grouping)}\t{columns.join("\t")}\n")
  for row in totals.rows { add(line(as_plain_cell(name_text(row.name)), row.counts)) }
  add(line("total", totals.total))
}
