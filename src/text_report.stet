// The report for people to read.
import io
import printf
import time
import ./sessions { Session }

// Visitors choose their own pages and cookies, so these mustn't reach a terminal as they are.
fn safe(text: Str) -> Text { printf.replace_control_chars(text) }

fn timestamp(moment: Moment) -> Text { "{time.Timestamp.of(moment)}" }

fn page_views(count: Int) -> Text { count.with_noun("page view", "page views") }

fn session_text(number: Int, session: Session) -> Text {
  start = timestamp(session.entry().time)
  duration = time.format_duration(session.duration())
  """
    Session {number}: cookie {safe(session.entry().cookie)}
      {start} for {duration}, {page_views(session.views.size)}
      entry {safe(session.entry().page)}
      exit  {safe(session.exit().page)}

    """
}

pub fn write(sessions: [Session], add: fn([u8]) fails io.Error) {
  for index, session in sessions { add("{session_text(index + 1, session)}\n") }
  view_count = sessions.sum(session => session.views.size)
  add("{page_views(view_count)} in {sessions.size.with_noun("session", "sessions")}\n")
}
