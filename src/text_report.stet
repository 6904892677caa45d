// The report for people to read.
import io
import printf
import time
import ./holders { Holder, Visitor }
import ./sessions { Session }

// Visitors choose their own pages and cookies, so these mustn't reach a terminal as they are.
fn safe(text: Str) -> Text { printf.replace_control_chars(text) }

fn timestamp(moment: Moment) -> Text { "{time.Timestamp.of(moment)}" }

fn page_views(count: Int) -> Text { count.with_noun("page view", "page views") }

fn visitor_text(visitor: Visitor) -> Text {
  match visitor {
    :account(name) => "account {safe(name)}"
    :stranger(_, _) => "anonymous"
  }
}

fn reason_text(holder: Holder) -> Text {
  match holder {
    :known(reason, evidence) => "{reason.phrase} {timestamp(evidence.time)}"
    :unknown(doubt) => doubt.phrase
  }
}

// Has a line for each cookie and reason.
fn reason_lines(session: Session) -> Text {
  var counts = Map<(Text, Holder), Int>()
  for held in session.views { counts.increment((held.view.cookie, held.holder)) }
  counts
    .map(((cookie, holder), count) => {
      "  {page_views(count)} on {safe(cookie)}: {reason_text(holder)}\n"
    })
    .join("")
}

fn session_text(number: Int, session: Session) -> Text {
  start = timestamp(session.entry().time)
  duration = time.format_duration(session.duration())
  """
    Session {number}: {visitor_text(session.visitor())}
      {start} for {duration}, {page_views(session.views.size)}
      entry {safe(session.entry().page)}
      exit  {safe(session.exit().page)}
    {reason_lines(session)}
    """
}

pub fn write(sessions: [Session], add: fn([u8]) fails io.Error) {
  for index, session in sessions { add("{session_text(index + 1, session)}\n") }
  view_count = sessions.sum(session => session.views.size)
  add("{page_views(view_count)} in {sessions.size.with_noun("session", "sessions")}\n")
}
