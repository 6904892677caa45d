// The report for programs: one JSON object on a line for each session and each robot, with all of
// its views.
import io
import json { Json }
import time { Seconds, Timestamp }
import ./holders { HeldView }
import ./robots { Robot }
import ./sessions { Session }
import ./stitch { Report }

type Line = session(SessionLine) | robot(RobotLine)

Line is Json { tag = :member("type") }

data SessionLine {
  account: Text?,
  start: Timestamp,
  duration_seconds: Seconds,
  entry_page: Text,
  exit_page: Text,
  views: List<SessionView>,
}

SessionLine is Json { writes_null = true }

// `evidence_time` is that of the sign-in or sign-out on this cookie which the join rests on.
data SessionView {
  time: Timestamp,
  cookie: Text,
  page: Text,
  reason: Text,
  evidence_time: Timestamp?,
}

SessionView is Json { writes_null = true }

data RobotLine { cookie: Text, start: Timestamp, duration_seconds: Seconds, views: List<RobotView> }
data RobotView { time: Timestamp, page: Text }

fn session_view(held: HeldView) -> SessionView {
  (reason, evidence_time): (Text, Timestamp?) = match held.holder {
    :known(join, evidence) => (join.name, Timestamp.of(evidence.time))
    :unknown(doubt) => (doubt.name, none)
  }

  view = held.view
  SessionView {
    time: Timestamp.of(view.time),
    cookie: view.cookie,
    page: view.page,
    reason,
    evidence_time,
  }
}

fn session_line(session: Session) -> Line {
  :session(SessionLine {
    account: session.account(),
    start: Timestamp.of(session.entry().time),
    duration_seconds: session.duration(),
    entry_page: session.entry().page,
    exit_page: session.exit().page,
    views: session.views.map(session_view),
  })
}

fn robot_line(robot: Robot) -> Line {
  :robot(RobotLine {
    cookie: robot.first().cookie,
    start: Timestamp.of(robot.first().time),
    duration_seconds: robot.duration(),
    views: robot.views.map(view => RobotView { time: Timestamp.of(view.time), page: view.page }),
  })
}

pub fn write(report: Report, add: fn([u8]) fails io.Error) {
  for session in report.sessions { add("{json.encode(session_line(session))}\n") }
  for robot in report.robots { add("{json.encode(robot_line(robot))}\n") }
}
