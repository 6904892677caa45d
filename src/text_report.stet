// The report for people to read.
import io
import printf
import time
import ./holders { Holder, Visitor }
import ./robots { Robot }
import ./sessions { Session }
import ./stitch { Report }

// Visitors choose their own pages and cookies, so these mustn't reach a terminal as they are.
fn safe(text: Str) -> Text { printf.replace_control_chars(text) }

fn timestamp(moment: Moment) -> Text { "{time.Timestamp.of(moment)}" }

fn page_views(count: Int) -> Text { count.with_noun("page view", "page views") }

fn span_text(start: Moment, duration: Duration, view_count: Int) -> Text {
  "{timestamp(start)} for {time.format_duration(duration)}, {page_views(view_count)}"
}

fn visitor_text(visitor: Visitor) -> Text {
  match visitor {
    :account(name) => "account {safe(name)}"
    :stranger(_, _) => "anonymous"
  }
}

fn reason_text(holder: Holder) -> Text {
  match holder {
    :known(reason, evidence) => "{reason.phrase} {timestamp(evidence.time)}"
    :unknown(doubt) => doubt.phrase
  }
}

// Has a line for each cookie and reason.
fn reason_lines(session: Session) -> Text {
  var counts = Map<(Text, Holder), Int>()
  for held in session.views { counts.increment((held.view.cookie, held.holder)) }
  counts
    .map(((cookie, holder), count) => {
      "  {page_views(count)} on {safe(cookie)}: {reason_text(holder)}\n"
    })
    .join("")
}

fn session_text(number: Int, session: Session) -> Text {
  """
    Session {number}: {visitor_text(session.visitor())}
      {span_text(session.entry().time, session.duration(), session.views.size)}
      entry {safe(session.entry().page)}
      exit  {safe(session.exit().page)}
    {reason_lines(session)}
    """
}

fn robot_text(number: Int, robot: Robot) -> Text {
  """
    Robot {number}: cookie {safe(robot.first().cookie)}
      {span_text(robot.first().time, robot.duration(), robot.views.size)}

    """
}

fn summary(report: Report) -> Text {
  in_sessions = page_views(report.sessions.sum(session => session.views.size))
  set_aside = page_views(report.robots.sum(robot => robot.views.size))
  sessions = report.sessions.size.with_noun("session", "sessions")
  "{in_sessions} in {sessions}, and {set_aside} by robots"
}

pub fn write(report: Report, add: fn([u8]) fails io.Error) {
  for index, session in report.sessions { add("{session_text(index + 1, session)}\n") }
  for index, robot in report.robots { add("{robot_text(index + 1, robot)}\n") }
  add("{summary(report)}\n")
}
