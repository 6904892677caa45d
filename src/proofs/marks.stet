// The lemmas behind the claims in marks.stet.
part of marks

spec fn without_cookie_visit(each: MarkedView) -> MarkedView {
  MarkedView { ..each, begins_cookie_visit: false }
}

spec fn of_sessions(sessions: [Session]) -> [MarkedView] { sessions.flat_map(mark_session) }
spec fn of_robots(robots: [Robot]) -> [MarkedView] { robots.flat_map(mark_robot) }

// These are the report's views, in some order. `match_the_report` says what follows from that.
pub spec fn are_of(views: [MarkedView], report: Report) -> Bool {
  is_permutation(
    views.map(without_cookie_visit),
    of_sessions(report.sessions) + of_robots(report.robots),
  )
}

spec fn are_in_order(views: [MarkedView]) -> Bool {
  every j in 0..views.size {
    every i in 0..j {
      views[i].view < views[j].view
        or views[i].view == views[j].view
          and (views[i].entry_of is not none or views[j].entry_of is none)
    }
  }
}

proof fn neighbors_decide(views: [MarkedView], pause: Pause) {
  require are_in_order(views)
  require every at, each in views {
    each.begins_cookie_visit
      == (at == 0 or is_new_cookie_visit(views[at - 1].view, each.view, pause))
  }

  claim show_cookie_visits(views, pause)
}

proof fn session_matches(session: Session, is_in_row: fn(View) -> Bool) {
  spec views = mark_session(session)
  claim views.count(each => is_in_row(each.view) and each.is_exit) == Int(is_in_row(session.exit()))
  claim views.count(each => is_in_row(each.view) and not each.is_robot)
    == session.views.count(held => is_in_row(held.view))
  claim views.count(each => is_in_row(each.view) and each.is_robot) == 0
  claim every wanted: Session {
    views.count(each => is_in_row(each.view) and each.entry_of == wanted)
      == Int(is_in_row(session.entry()) and session == wanted)
  }
}

proof fn sessions_match(sessions: [Session], is_in_row: fn(View) -> Bool) {
  decreases sessions.size

  spec views = of_sessions(sessions)
  claim views.count(each => is_in_row(each.view) and each.is_exit)
    == sessions.count(session => is_in_row(session.exit()))
  claim views.count(each => is_in_row(each.view) and not each.is_robot)
    == sessions.sum(session => session.views.count(held => is_in_row(held.view)))
  claim views.count(each => is_in_row(each.view) and each.is_robot) == 0
  claim every wanted: Session {
    views.count(each => is_in_row(each.view) and each.entry_of == wanted)
      == sessions.count(session => is_in_row(session.entry()) and session == wanted)
  }

  if sessions.last() is some(last) {
    others = sessions[..sessions.size - 1]
    sessions_match(others, is_in_row)
    session_matches(last, is_in_row)
  }
}

proof fn robots_match(robots: [Robot], is_in_row: fn(View) -> Bool) {
  decreases robots.size

  spec views = of_robots(robots)
  claim every each in views { each.is_robot and not each.is_exit and each.entry_of is none }
  claim views.count(each => is_in_row(each.view) and each.is_robot)
    == robots.sum(robot => robot.views.count(view => is_in_row(view)))

  if robots.last() is some(last) {
    others = robots[..robots.size - 1]
    robots_match(others, is_in_row)
    prove identical(views, of_robots(others) + mark_robot(last))
  }
}

proof fn count_by_source(views: [MarkedView], report: Report, is_counted: fn(MarkedView) -> Bool) {
  require are_of(views, report)
  require every each in views { is_counted(each) == is_counted(without_cookie_visit(each)) }

  claim views.count(is_counted)
    == of_sessions(report.sessions).count(is_counted) + of_robots(report.robots).count(is_counted)

  prove views.count(is_counted) == views.map(without_cookie_visit).count(is_counted)
}

proof fn count_entered(views: [MarkedView], is_in_row: fn(View) -> Bool, wanted: Session) {
  claim entered(views.filter(each => is_in_row(each.view))).count_of(wanted)
    == views.count(each => is_in_row(each.view) and each.entry_of == wanted)
}

proof fn count_in_filter(sessions: [Session], is_kept: fn(Session) -> Bool, wanted: Session) {
  claim sessions.filter(is_kept).count_of(wanted)
    == sessions.count(session => is_kept(session) and session == wanted)
}

proof fn entries_match(
  views: [MarkedView],
  report: Report,
  is_in_row: fn(View) -> Bool,
  wanted: Session,
) {
  require are_of(views, report)

  claim entered(views.filter(each => is_in_row(each.view))).count_of(wanted)
    == report.sessions.filter(session => is_in_row(session.entry())).count_of(wanted)

  count_entered(views, is_in_row, wanted)
  count_by_source(views, report, each => is_in_row(each.view) and each.entry_of == wanted)
  sessions_match(report.sessions, is_in_row)
  robots_match(report.robots, is_in_row)
  prove of_robots(report.robots).count(each => is_in_row(each.view) and each.entry_of == wanted)
    == 0
  count_in_filter(report.sessions, session => is_in_row(session.entry()), wanted)
}

pub spec fn entered(views: [MarkedView]) -> [Session] { views.filter_map(each => each.entry_of) }

proof fn exits_match(views: [MarkedView], report: Report, is_in_row: fn(View) -> Bool) {
  require are_of(views, report)

  claim views.filter(each => is_in_row(each.view)).count(each => each.is_exit)
    == report.sessions.count(session => is_in_row(session.exit()))

  count_by_source(views, report, each => is_in_row(each.view) and each.is_exit)
  sessions_match(report.sessions, is_in_row)
  prove of_robots(report.robots).count(each => is_in_row(each.view) and each.is_exit) == 0
}

proof fn views_match(views: [MarkedView], report: Report, is_in_row: fn(View) -> Bool) {
  require are_of(views, report)

  spec row = views.filter(each => is_in_row(each.view))
  claim row.count(each => not each.is_robot)
    == report.sessions.sum(session => session.views.count(held => is_in_row(held.view)))
  claim row.count(each => each.is_robot)
    == report.robots.sum(robot => robot.views.count(view => is_in_row(view)))

  count_by_source(views, report, each => is_in_row(each.view) and not each.is_robot)
  count_by_source(views, report, each => is_in_row(each.view) and each.is_robot)
  sessions_match(report.sessions, is_in_row)
  robots_match(report.robots, is_in_row)
  prove of_robots(report.robots).count(each => is_in_row(each.view) and not each.is_robot) == 0
}

// Counting the marks in any row gives what the report has there.
pub proof fn match_the_report(views: [MarkedView], report: Report, is_in_row: fn(View) -> Bool) {
  require are_of(views, report)

  spec row = views.filter(each => is_in_row(each.view))
  claim is_permutation(entered(row), report.sessions.filter(session => is_in_row(session.entry())))
  claim row.count(each => each.is_exit)
    == report.sessions.count(session => is_in_row(session.exit()))
  claim row.count(each => not each.is_robot)
    == report.sessions.sum(session => session.views.count(held => is_in_row(held.view)))
  claim row.count(each => each.is_robot)
    == report.robots.sum(robot => robot.views.count(view => is_in_row(view)))

  prove every wanted: Session {
    entered(row).count_of(wanted)
      == report.sessions.filter(session => is_in_row(session.entry())).count_of(wanted)
  } by {
    entries_match(views, report, is_in_row, wanted)
  }

  exits_match(views, report, is_in_row)
  views_match(views, report, is_in_row)
}

pub proof fn robots_enter_nothing(views: [MarkedView], report: Report) {
  require are_of(views, report)

  claim every each in views { not each.is_robot or each.entry_of is none }
}

pub spec fn has_view(report: Report, is_wanted: fn(View) -> Bool) -> Bool {
  (any session in report.sessions {
    any held in session.views { is_wanted(held.view) }
  })
    or any robot in report.robots {
      any view in robot.views { is_wanted(view) }
    }
}

pub proof fn have_the_same_views(views: [MarkedView], report: Report, is_wanted: fn(View) -> Bool) {
  require are_of(views, report)

  claim has_view(report, is_wanted) == any each in views { is_wanted(each.view) }

  views_match(views, report, is_wanted)
  in_sessions = report.sessions.sum(session => session.views.count(held => is_wanted(held.view)))
  in_robots = report.robots.sum(robot => robot.views.count(view => is_wanted(view)))
  prove in_sessions >= 0
    and (in_sessions > 0) == any session in report.sessions {
      any held in session.views { is_wanted(held.view) }
    }

  prove in_robots >= 0
    and (in_robots > 0) == any robot in report.robots {
      any view in robot.views { is_wanted(view) }
    }
}
