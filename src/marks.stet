// Marks each page view in a report with what begins or ends there, which is what a table counts.
import ./events { View }
import ./pauses { Pause, is_long_pause }
import ./robots { Robot }
import ./sessions { Session }
import ./stitch { Report }

part proofs/marks

// A *cookie visit* is one cookie's views, robots' included, cut at long pauses and nowhere else.
pub data MarkedView {
  view: read View,
  is_robot: Bool,
  entry_of: read Session? = none,
  is_exit: Bool = false,
  begins_cookie_visit: Bool = false,
}

// A session's entry goes before its duplicates, so that just one copy of a view begins anything.
fn MarkedView.cookie_order(self) -> (read View, Bool) { (@view, @entry_of is none) }

fn mark_session(session: Session) -> List<MarkedView> {
  List.filled_by(session.views.size, at => MarkedView {
    view: session.views[at].view,
    is_robot: false,
    entry_of: if at == 0 { session } else { none },
    is_exit: at == session.views.size - 1,
  })
}

fn mark_robot(robot: Robot) -> List<MarkedView> {
  robot.views.map(view => MarkedView { view, is_robot: true })
}

fn is_new_cookie_visit(previous: View, view: View, pause: Pause) -> Bool {
  previous.cookie != view.cookie or is_long_pause(previous.time, view.time, pause)
}

// The views are in order, and one begins a cookie visit exactly when none before it is on its
// cookie and within a pause. An entry goes before the copies of it that aren't entries.
pub spec fn show_cookie_visits(views: [MarkedView], pause: Pause) -> Bool {
  every at, each in views {
    (every before in 0..at {
      views[before].view <= each.view
        and (views[before].view != each.view
          or each.entry_of is none
          or views[before].entry_of is not none)
    })
      and each.begins_cookie_visit == every before in 0..at {
        views[before].view.cookie != each.view.cookie
          or each.view.time - views[before].view.time >= pause
      }
  }
}

fn mark_cookie_visits(edit views: [MarkedView], pause: Pause) {
  proved require are_in_order(views)

  claim identical(views.map(without_cookie_visit), (old views).map(without_cookie_visit))
  claim show_cookie_visits(views, pause)

  for at in 0..views.size {
    views[at].begins_cookie_visit =
      at == 0 or is_new_cookie_visit(views[at - 1].view, views[at].view, pause)
  }

  // The views are in order, so the one just before stands for all those before it.
  proof neighbors_decide(views, pause)
}

fn sort(edit views: [MarkedView]) {
  claim is_permutation(views, old views)
  claim are_in_order(views)

  views.sort_by(each => each.cookie_order())
}

// Returns every view in the report, by cookie, time and page.
pub fn mark(report: Report, pause: Pause) -> List<MarkedView> {
  claim are_of(result, report)
  claim show_cookie_visits(result, pause)

  var views = report.sessions.flat_map(mark_session) + report.robots.flat_map(mark_robot)
  prove every each in views { not each.begins_cookie_visit }
  sort(edit views)
  prove identical(views.map(without_cookie_visit), views)
  mark_cookie_visits(edit views, pause)
  views
}
