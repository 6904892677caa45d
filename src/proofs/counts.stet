// The lemmas that lead from counting marked views to the claims about a report.
part of counts

pub spec fn Counts.are_of(self, views: [MarkedView]) -> Bool {
  @describe(marks.entered(views))
    and @visits == views.count(each => each.entry_of is not none)
    and @exits == views.count(each => each.is_exit)
    and @views == views.count(each => not each.is_robot)
    and @robot_views == views.count(each => each.is_robot)
    and if every each in views { not each.is_robot or each.entry_of is none } { @reconcile() }
}

proof fn order_is_ignored(counts: Counts, a: [Session], b: [Session]) {
  require counts.describe(a), is_permutation(a, b)

  claim counts.describe(b)
}

pub proof fn row_is_true(
  counts: Counts,
  views: [MarkedView],
  report: Report,
  is_in_row: fn(View) -> Bool,
) {
  spec row = views.filter(each => is_in_row(each.view))

  require marks.are_of(views, report), counts.are_of(row)

  claim counts.reconcile()
  claim counts.agree_with(report, is_in_row)

  marks.robots_enter_nothing(views, report)
  marks.match_the_report(views, report, is_in_row)
  order_is_ignored(
    counts,
    marks.entered(row),
    report.sessions.filter(session => is_in_row(session.entry())),
  )
}

pub proof fn total_is_true(counts: Counts, views: [MarkedView], report: Report) {
  require marks.are_of(views, report), counts.are_of(views)

  claim counts.reconcile()
  claim counts.agree_with(report, _ => true)
  claim counts.visits == report.sessions.size
  claim counts.views == report.sessions.sum(session => session.views.size)
  claim counts.robot_views == report.robots.sum(robot => robot.views.size)

  prove identical(views.filter(_ => true), views)

  row_is_true(counts, views, report, _ => true)
}
