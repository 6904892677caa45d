// A slow and plain version of the tables in README.md, which calls none of the program's code. It
// works on sets of views, where a view stands for its first copy.
import ./events { View }
import ./model { Outcome, Placed }

// The first view of each cookie visit.
fn cookie_visits(views: [View], pause: Duration) -> List<View> {
  Set.of(views).keys().filter(view => not views.any(other => {
    other.cookie == view.cookie
      and (other.time, other.page) < (view.time, view.page)
      and view.time - other.time < pause
  }))
}

fn exit_of(session: [Placed]) -> View { session[session.size - 1].view }

fn fields(outcome: Outcome, pause: Duration, is_in_row: fn(View) -> Bool) -> Text {
  human = outcome.sessions.flatten().map(placed => placed.view)
  robot = outcome.robots.flatten()
  entries = outcome.sessions.map(session => session[0].view)
  visits = outcome.sessions.filter(session => is_in_row(session[0].view))
  firsts = cookie_visits(human + robot, pause).filter(view => is_in_row(view))
  micros = visits.sum(session => (exit_of(session).time - session[0].view.time).micros())
  mean: Text = if visits.is_empty() { "-" } else { "{micros / (visits.size * 1_000_000)}" }
  [
    "{visits.size}",
    "{Set.of(visits.filter_map(session => session[0].account)).size}",
    "{visits.count(session => session[0].account is none)}",
    "{visits.count(session => session.size == 1)}",
    mean,
    "{outcome.sessions.count(session => is_in_row(exit_of(session)))}",
    "{human.count(view => is_in_row(view))}",
    "{robot.count(view => is_in_row(view))}",
    "{firsts.size}",
    "{firsts.count(view => robot.has(view))}",
    "{firsts.count(view => human.has(view) and not entries.has(view))}",
    "{visits.count(session => not firsts.has(session[0].view))}",
  ].join(" ")
}

// Gives each row with a space between its fields. `offset` is the zone's, or none for pages.
pub fn expected_rows(outcome: Outcome, pause: Duration, offset: Duration?) -> List<Text> {
  views = outcome.sessions.flatten().map(placed => placed.view) + outcome.robots.flatten()
  var labels = Set.of(views.map(view => label(view, offset))).keys().sorted()
  if offset is none {
    labels.sort_by(page => -outcome.sessions.count(session => session[0].view.page == page))
  }

  labels.map(row => "{row} {fields(outcome, pause, view => label(view, offset) == row)}")
    + ["total {fields(outcome, pause, _ => true)}"]
}

// The same for --merge-pages.
pub fn expected_merged_rows(outcome: Outcome, pause: Duration) -> List<Text> {
  views = outcome.sessions.flatten().map(placed => placed.view) + outcome.robots.flatten()
  var names = List<Text>()
  for view in views.sorted_by(each => (each.time, each.cookie[..], each.page[..])) {
    if names.any(name => is_on(view, name)) { continue }
    names.push(if path(view) == "" { "/" } else { path(view) })
  }

  names.sort()
  names.sort_by(name => -outcome.sessions.count(session => is_on(session[0].view, name)))
  names.map(name => "{name} {fields(outcome, pause, view => is_on(view, name))}")
    + ["total {fields(outcome, pause, _ => true)}"]
}

fn path(view: View) -> Str { view.page.cut('?').0.cut('#').0 }

// Slashes are added to the shorter path, until the two can be compared.
fn is_on(view: View, name: Str) -> Bool {
  width = max(path(view).size, name.size)
  path(view).pad_end(width, '/').equals_no_case_ascii(name.pad_end(width, '/'))
}

fn label(view: View, offset: Duration?) -> Text {
  if offset is some(ahead) { "{view.time + ahead}"[..10] } else { view.page }
}
