// Builds events for tests, from a short notation or at random, and writes them as a log.
import json
import random
import time { Timestamp }
import ./events { Events, Sign, View }

pub fn moment(text: Str) -> Moment { time.parse(text) else panic("a time") }

// When a sample log begins, unless it's given another start.
pub const morning = "2027-01-04T09:00:00Z"

// Each word is a minute and what happened then on the cookie, as in "0/home 1+ann 5-ann": a view of
// /home, Ann's sign-in and her sign-out. A minute may have seconds, as in "5:01/bye".
pub fn on_cookie(cookie: Str, story: Str, start: Str = morning) -> Events {
  minute_zero = moment(start)
  var log = Events {}
  for word in story.words() {
    at = word.bytes.find_where(byte => byte is '/' | '+' | '-') else panic("an action")
    (minute, second) = word[..at].cut(':')
    time = minute_zero
      + 1m * (minute.to_int() else panic("a minute"))
      + 1s * ((second else "0").to_int() else panic("a second"))
    if word[at] == '/' {
      log.views.push(View { cookie, time, page: word[at..] })
    } else {
      log.signs.push(Sign { cookie, time, is_in: word[at] == '+', account: word[at + 1..] })
    }
  }

  log
}

// The story of a page that's fetched at a steady pace.
pub fn polling(page: Str, count: Size, first_minute: Int = 0, minutes_apart: Int = 1) -> Text {
  List.filled_by(count, at => "{first_minute + minutes_apart * at}{page}").join(" ")
}

// For a time or a page that a story can't give.
pub fn one_view(time: Str, cookie: Str, page: Str = "/") -> Events {
  Events { views: [View { cookie, time: moment(time), page }] }
}

// A view of each page in turn, ten seconds apart and each on a cookie of its own.
pub fn bounces_on(pages: [Str]) -> List<Events> {
  List.filled_by(pages.size, at => one_view("{moment(morning) + 10s * at}", "c{at}", pages[at]))
}

pub fn combined(logs: [Events]) -> Events {
  Events { views: logs.flat_map(log => log.views), signs: logs.flat_map(log => log.signs) }
}

// A crowded log, with so few cookies, accounts and instants that ties, handovers and rhythms are
// common.
pub fn random_log(edit rng: random.Rng, start: Str = morning) -> Events {
  minute_zero = moment(start)
  var log = Events {}
  for _ in 0..rng.below(40) {
    cookie: Text = ["a", "b", "c"][rng.below(3)]
    time = minute_zero + 1m * rng.below(24) + [0s, 0s, 0s, 0s, 5s, 6s][rng.below(6)]
    if rng.below(4) > 0 {
      log.views.push(View { cookie, time, page: "/{rng.below(2)}" })
    } else {
      account: Text = ["ann", "ann", "bob"][rng.below(3)]
      log.signs.push(Sign { cookie, time, is_in: rng.below(3) > 0, account })
    }
  }

  log
}

// One of many ways to write a few pages, or something that's nearly one of them.
fn random_address(edit rng: random.Rng) -> Text {
  stem = ["", "/a", "/A", "/a", "/B", "/b", "//a", "/é", "/É"][rng.below(9)]
  ending = ["", "", "?", "?ad=/1#b", "#Top?x/"][rng.below(5)]
  "{stem}{"/".repeat(rng.below(3))}{ending}"
}

pub fn random_log_of_addresses(edit rng: random.Rng) -> Events {
  var log = random_log(edit rng)
  for edit view in log.views { view.page = random_address(edit rng) }
  log
}

fn json_line(kind: Str, time: Moment, cookie: Str, field: Str, value: Str) -> Text {
  members = [
    ("type", kind),
    ("time", "{Timestamp.of(time)}"),
    ("cookie", cookie),
    (field, value),
  ].map(((name, text)) => "\"{name}\":{json.quote(text)}")
  "\{{members.join(",")}}"
}

// Writes the events as the command reads them.
pub fn json_lines(logs: [Events]) -> Text {
  log = combined(logs)
  views = log.views.map(view => json_line("view", view.time, view.cookie, "page", view.page))
  signs = log.signs.map(sign => {
    kind = if sign.is_in { "sign_in" } else { "sign_out" }
    json_line(kind, sign.time, sign.cookie, "account", sign.account)
  })

  (views + signs).join("\n")
}
