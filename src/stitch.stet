// The whole job, from events to sessions.
import ./events { Events, Sign, View }
import ./evidence { have_same_items, is_justified }
import ./holders { HeldView, is_same_person }
import ./stale { counted, is_stale }
import ./pauses { Pause }
import ./robots { Robot, RunLength, has_rhythm }
import ./sessions { Session }

pub data Rules { pause: Pause, robot_run: RunLength }

// Sessions are in the order that they began, and robots by cookie and then by time.
pub data Report { sessions: List<Session>, robots: List<Robot> }

// How many times a view is in the report, in sessions and robots together.
spec fn times_reported(report: Report, view: View) -> Int {
  sessions.times_in(report.sessions, view) + robots.times_in(report.robots, view)
}

// A session is one person's, and they only have another after a long pause.
spec fn counts_each_visit_once(visits: [Session], signs: [Sign], pause: Pause) -> Bool {
  every i, first in visits {
    every j, second in visits {
      every a in first.views {
        every b in second.views {
          if i == j {
            is_same_person(a, b, signs)
          } else {
            not is_same_person(a, b, signs) or (a.view.time - b.view.time).abs() >= pause
          }
        }
      }
    }
  }
}

// A robot is one cookie's views that have a rhythm, and no view in a session has one.
spec fn sets_aside_just_robots(report: Report, views: [View], run_length: RunLength) -> Bool {
  (every session in report.sessions {
    every held in session.views { not has_rhythm(held.view, views, run_length) }
  })
    and every robot in report.robots {
      every view in robot.views {
        view.cookie == robot.views[0].cookie and has_rhythm(view, views, run_length)
      }
    }
}

spec fn human_views(views: [View], rules: Rules) -> [View] {
  views.filter(view => not has_rhythm(view, views, rules.robot_run))
}

spec fn gives_true_reasons(visits: [Session], views: [View], signs: [Sign], rules: Rules) -> Bool {
  every session in visits {
    every held in session.views {
      is_justified(held, human_views(views, rules), signs, rules.pause)
    }
  }
}

// Sessions are cut by visitor, and that's the same as by person.
proof fn visitors_are_people(visits: [Session], held: [HeldView], signs: [Sign], pause: Pause) {
  require holders.tells_people_apart(held, signs), sessions.are_cut_only_at_pauses(visits, pause)
  require every session in visits {
    every each in session.views { held.has(each) }
  }

  claim counts_each_visit_once(visits, signs, pause)
}

fn stitch_sorted(views: [View], signs: [Sign], rules: Rules) -> Report {
  proved require signs.is_sorted()

  claim every view: View { times_reported(result, view) == views.count_of(view) }
  claim sets_aside_just_robots(result, views, rules.robot_run)
  claim gives_true_reasons(result.sessions, views, signs, rules)
  claim every session in result.sessions { sessions.is_unbroken(session.views, rules.pause) }
  claim counts_each_visit_once(result.sessions, signs, rules.pause)
  claim sessions.are_listed_by_start(result.sessions)

  // Robots go first, so that a page which refreshes itself can't link two people's sittings.
  traffic = robots.set_aside(views, rules.robot_run)
  held = holders.attribute(traffic.human, signs, rules.pause)
  spec human = human_views(views, rules)
  prove have_same_items(traffic.human, human) by {
    robots.people_are_kept(traffic, views, rules.robot_run)
  }

  prove every each in held { is_justified(each, human, signs, rules.pause) } by {
    evidence.only_members_matter(each, traffic.human, signs, human, signs, rules.pause)
  }

  spec uncut = held
  visits = sessions.cut(held, rules.pause)
  proof visitors_are_people(visits, uncut, signs, rules.pause)
  Report { sessions: visits, robots: traffic.robots }
}

pub fn stitch(take log: Events, rules: Rules) -> Report {
  spec signs = counted(old log.signs)

  // Every log gets a report, if it fits in memory.
  claim never panics
  claim terminates

  // Every page view lands in exactly one session or in the robot list, and none is made up.
  claim every view: View {
    times_reported(result, view) == (old log.views).count_of(view)
  }

  // A view is set aside exactly when it's part of a regular rhythm.
  claim sets_aside_just_robots(result, old log.views, rules.robot_run)

  // No session runs across a long pause.
  claim every session in result.sessions { sessions.is_unbroken(session.views, rules.pause) }

  // A session is one person's, and their activity is cut nowhere else.
  claim counts_each_visit_once(result.sessions, signs, rules.pause)

  // Sessions are in the order that they began.
  claim sessions.are_listed_by_start(result.sessions)

  // Each view has the holder that the README's table gives it, and for the reason that's reported.
  // evidence.stet proves from this that nobody is given views from someone else's turn.
  claim gives_true_reasons(result.sessions, old log.views, signs, rules)

  // A log has only one sorted order, so the order of its lines is forgotten here.
  log.views.sort()
  log.signs.sort()
  proof stale.order_is_ignored(log.signs, old log.signs)
  stale.remove_stale(edit log.signs)
  proof robots.rhythm_ignores_order(log.views, old log.views, rules.robot_run)
  report = stitch_sorted(log.views, log.signs, rules)

  spec human = human_views(log.views, rules)
  spec old_human = human_views(old log.views, rules)
  prove have_same_items(human, old_human) and have_same_items(log.signs, signs)
  prove every session in report.sessions {
    every held in session.views { is_justified(held, old_human, signs, rules.pause) }
  } by {
    evidence.only_members_matter(held, human, log.signs, old_human, signs, rules.pause)
  }

  report
}

// Shuffling the input doesn't change the report.
pub proof fn order_is_ignored(a: Events, b: Events, rules: Rules) {
  require is_permutation(a.views, b.views), is_permutation(a.signs, b.signs)

  claim if stitch(a, rules) returns first and stitch(b, rules) returns second { first == second }

  // The report is made from the sorted events alone, and those are the same.
  prove identical(a.views.sorted(), b.views.sorted())
  prove identical(a.signs.sorted(), b.signs.sorted())
}

// Adding a late or a repeat sign-out, anywhere in a log, doesn't change the report.
pub proof fn stale_sign_out_is_ignored(a: Events, b: Events, added: Sign, rules: Rules) {
  require is_stale(added, a.signs)
  require is_permutation(a.views, b.views), is_permutation(a.signs + [added], b.signs)

  claim if stitch(a, rules) returns first and stitch(b, rules) returns second { first == second }

  // The report is made from the sorted views and the sorted signs that count.
  stale.adding_one_is_ignored(a.signs, added)
  stale.order_is_ignored(a.signs + [added], b.signs)
  stale.sorting_keeps_them_equal(a.signs, b.signs)
  prove identical(a.views.sorted(), b.views.sorted())
  prove identical(counted(a.signs.sorted()), counted(b.signs.sorted()))
}
