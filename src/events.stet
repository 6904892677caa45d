// The input: page views, sign-ins and sign-outs, with one JSON object on each line.
import json { Json }
import system
import time { max_millis, min_millis }

// What a server writes for a cookie or an account that's missing.
fn is_stand_in(text: Str) -> Bool { text == "-" or text.bytes.all(byte => byte is ' ' | '\t') }

// A cookie or an account. An empty one or a stand-in would make strangers into one person, and so
// could U+FFFD, which stands for any character that was damaged.
pub type Id = Text
  where not it.is_empty() and not it.contains("\u{fffd}"), "can't be empty or damaged",
    not is_stand_in(it), "can't be \"-\", or only spaces and tabs"

// An offset can push a time out of the years that a report can print.
pub type Time = Moment where min_millis <= it.ms() <= max_millis, "must be in the years 0 to 9999"

pub data View { cookie: Id, time: Time, page: Text }
View is Ordered, Json

// The order of a report. Views at the same instant go by cookie, and then by page.
pub fn View.time_order(self) -> (Moment, Str, Str) { (@time, @cookie, @page) }

// A sign-in or a sign-out. The order of the fields puts a sign-out before a sign-in at the same
// instant, which is how a switch of accounts looks in a log of whole seconds.
pub data Sign { cookie: Id, time: Time, is_in: Bool, account: Id }
Sign is Ordered

// Nothing here records which line an event came from, so nothing later can depend on that.
pub data Events { views: List<View> = [], signs: List<Sign> = [] }

type Line = view(View) | sign_in(SignLine) | sign_out(SignLine)
data SignLine { cookie: Id, time: Time, account: Id }
Line is Json { tag = :member("type") }

fn SignLine.sign(take self, is_in: Bool) -> Sign {
  Sign { cookie: @cookie, time: @time, is_in, account: @account }
}

// Puts the JSON library's error in a user's terms.
fn reworded(take problem: json.Error) -> json.Error {
  // For a numeric time, the library tells the programmer to use another type.
  if "{problem.reason}".contains("time.UnixSeconds") {
    problem.reason = "must be a string in RFC 3339 form, such as 2026-01-02T03:04:05Z"
  }

  // It would also hide some fields' names as *, and leave a name's JSON escapes in it.
  field = json.unquote("\"{problem.path}\"") else problem.path
  problem.with_logged_path(system.unquoted_line(field))
}

// Adds the event on a line, unless the line is blank. Bytes that aren't UTF-8 are read as U+FFFD.
pub fn Events.add_line(edit self, line: [u8]) {
  if line.trim().is_empty() { return }
  event = json.decode<Line>(line.utf8_lossy()) catch e { fail reworded(e) }
  match event {
    :view(view) => @views.push(view)
    :sign_in(fields) => @signs.push(fields.sign(is_in: true))
    :sign_out(fields) => @signs.push(fields.sign(is_in: false))
  }
}

// In sorted views, each cookie has just one run, which holds all of its views.
pub proof fn cookies_are_whole(views: [View]) {
  require views.is_sorted()
  decreases views.size

  spec runs = views.chunks_by(view => view.cookie)
  claim every j in 0..runs.size {
    every i in 0..j { runs[i][0].cookie < runs[j][0].cookie }
  }

  claim every run in runs {
    identical(run, views.filter(view => view.cookie == run[0].cookie))
  }

  if views.size > 0 {
    end = runs[0].size
    cookie = views[0].cookie
    rest = views[end..]
    later_runs = rest.chunks_by(view => view.cookie)
    prove identical(runs, [views[..end]] + later_runs)
    prove every view in views[..end] { view.cookie == cookie }
    prove end == views.size or views[end].cookie != cookie
    prove every view in rest { view.cookie > cookie }
    cookies_are_whole(rest)
    prove every run in later_runs { run[0].cookie > cookie }
    prove identical(views.filter(view => view.cookie == cookie), views[..end])
    prove every run in later_runs {
      identical(
        views.filter(view => view.cookie == run[0].cookie),
        rest.filter(view => view.cookie == run[0].cookie),
      )
    }
  }
}
