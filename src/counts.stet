// The columns of a table.
import json { Json }
import ./events { View }
import ./marks { MarkedView }
import ./sessions { Session }
import ./stitch { Report }

part proofs/counts

// README.md defines each column.
pub data Counts {
  visits: Int,
  accounts: Int,
  anonymous: Int,
  bounces: Int,
  mean_seconds: Int?,
  exits: Int,
  views: Int,
  robot_views: Int,
  by_cookie: Int,
  less_robots: Int,
  less_joined: Int,
  plus_split: Int,
}

Counts is Json { writes_null = true }

// The last three columns account for the whole difference from the count by cookie.
pub spec fn Counts.reconcile(self) -> Bool {
  @visits == @by_cookie - @less_robots - @less_joined + @plus_split
}

// `mean` is the mean of the sessions' exact durations, rounded down to a second.
spec fn is_mean(mean: Int?, sessions: [Session]) -> Bool {
  micros = sessions.sum(session => session.duration().micros())
  match mean {
    some(seconds) =>
      seconds * 1_000_000 * sessions.size <= micros < (seconds + 1) * 1_000_000 * sessions.size
    none => sessions.size == 0
  }
}

// These are the sessions that the row counts as its visits.
spec fn Counts.describe(self, sessions: [Session]) -> Bool {
  @visits == sessions.size
    and @anonymous == sessions.count(session => session.views[0].holder is :unknown(_))
    and @bounces == sessions.count(session => session.views.size == 1)
    and is_mean(@mean_seconds, sessions)
}

// The row counts just what the report has at the views that are in it.
pub spec fn Counts.agree_with(self, report: Report, is_in_row: fn(View) -> Bool) -> Bool {
  @describe(report.sessions.filter(session => is_in_row(session.entry())))
    and @exits == report.sessions.count(session => is_in_row(session.exit()))
    and @views == report.sessions.sum(session => session.views.count(held => is_in_row(held.view)))
    and @robot_views == report.robots.sum(robot => robot.views.count(view => is_in_row(view)))
}

fn mean_seconds(sessions: [read Session]) -> Int? {
  claim is_mean(result, sessions)

  if sessions.is_empty() { return none }

  // With a long enough --pause, the sum of the durations fits in neither a Duration nor an Int.
  micros = sessions.sum(session => i128(session.duration().micros()))
  Int(micros / sessions.size / 1_000_000)
}

// Counts a row, given the views that are in it.
pub fn count(views: [MarkedView]) -> Counts {
  claim result.are_of(views)

  sessions = views.filter_map(each => each.entry_of)
  Counts {
    visits: sessions.size,
    accounts: Set.of(sessions.filter_map(session => session.account())).size,
    anonymous: sessions.count(session => session.account() is none),
    bounces: sessions.count(session => session.views.size == 1),
    mean_seconds: mean_seconds(sessions),
    exits: views.count(each => each.is_exit),
    views: views.count(each => not each.is_robot),
    robot_views: views.count(each => each.is_robot),
    by_cookie: views.count(each => each.begins_cookie_visit),
    less_robots: views.count(each => each.begins_cookie_visit and each.is_robot),
    less_joined: views.count(each => {
      each.begins_cookie_visit and not each.is_robot and each.entry_of is none
    }),
    plus_split: views.count(each => each.entry_of is not none and not each.begins_cookie_visit),
  }
}
