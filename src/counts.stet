// The columns of a table.
import json { Json }
import ./events { Id }
import ./marks { MarkedView }
import ./sessions { Session }

// README.md defines each column.
pub data Counts {
  visits: Int,
  accounts: Int,
  anonymous: Int,
  bounces: Int,
  mean_seconds: Int?,
  exits: Int,
  views: Int,
  robot_views: Int,
  by_cookie: Int,
  less_robots: Int,
  less_joined: Int,
  plus_split: Int,
}

Counts is Json { writes_null = true }

fn account_of(session: Session) -> Id? {
  if session.visitor() is :account(name) { name } else { none }
}

fn mean_seconds(sessions: [read Session]) -> Int? {
  if sessions.is_empty() { return none }

  // With a long enough --pause, the sum of the durations fits in neither a Duration nor an Int.
  micros = sessions.sum(session => i128(session.duration().micros()))
  Int(micros / sessions.size / 1_000_000)
}

// Counts a row, given the views that are in it.
pub fn count(views: [MarkedView]) -> Counts {
  sessions = views.filter_map(each => each.entry_of)
  Counts {
    visits: sessions.size,
    accounts: Set.of(sessions.filter_map(session => account_of(session))).size,
    anonymous: sessions.count(session => account_of(session) is none),
    bounces: sessions.count(session => session.views.size == 1),
    mean_seconds: mean_seconds(sessions),
    exits: views.count(each => each.is_exit),
    views: views.count(each => not each.is_robot),
    robot_views: views.count(each => each.is_robot),
    by_cookie: views.count(each => each.begins_cookie_visit),
    less_robots: views.count(each => each.begins_cookie_visit and each.is_robot),
    less_joined: views.count(each => {
      each.begins_cookie_visit and not each.is_robot and each.entry_of is none
    }),
    plus_split: views.count(each => each.entry_of is not none and not each.begins_cookie_visit),
  }
}
