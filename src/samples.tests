// Builds events for tests, from a short notation or at random.
import random
import ./events { Events, Sign, View }

// Each word is a minute and what happened then on the cookie, as in "0/home 1+ann 5-ann": a view of
// /home, Ann's sign-in and her sign-out. A minute may have seconds, as in "5:01/bye".
pub fn on_cookie(cookie: Str, story: Str) -> Events {
  var log = Events {}
  for word in story.words() {
    at = word.bytes.find_where(byte => byte is '/' | '+' | '-') else panic("an action")
    (minute, second) = word[..at].cut(':')
    time = Moment.epoch()
      + 1m * (minute.to_int() else panic("a minute"))
      + 1s * ((second else "0").to_int() else panic("a second"))
    if word[at] == '/' {
      log.views.push(View { cookie, time, page: word[at..] })
    } else {
      log.signs.push(Sign { cookie, time, is_in: word[at] == '+', account: word[at + 1..] })
    }
  }

  log
}

pub fn combined(logs: [Events]) -> Events {
  Events { views: logs.flat_map(log => log.views), signs: logs.flat_map(log => log.signs) }
}

// A crowded log, with so few cookies, accounts and instants that ties, handovers and rhythms are
// common.
pub fn random_log(edit rng: random.Rng) -> Events {
  var log = Events {}
  for _ in 0..rng.below(40) {
    cookie: Text = ["a", "b", "c"][rng.below(3)]
    time = Moment.epoch() + 1m * rng.below(24) + [0s, 0s, 0s, 0s, 5s, 6s][rng.below(6)]
    if rng.below(4) > 0 {
      log.views.push(View { cookie, time, page: "/{rng.below(2)}" })
    } else {
      account: Text = ["ann", "ann", "bob"][rng.below(3)]
      log.signs.push(Sign { cookie, time, is_in: rng.below(3) > 0, account })
    }
  }

  log
}

// One of many ways to write a few pages, or something that's nearly one of them.
pub fn random_address(edit rng: random.Rng) -> Text {
  stem = ["", "/a", "/A", "/a", "/B", "/b", "//a", "/é", "/É"][rng.below(9)]
  ending = ["", "", "?", "?ad=/1#b", "#Top?x/"][rng.below(5)]
  "{stem}{"/".repeat(rng.below(3))}{ending}"
}

// Writes the events as the command reads them. Their texts must need no escapes.
pub fn json_lines(log: Events) -> Text {
  views = log.views.map(view => {
    `{"type":"view","time":"TIME","cookie":"COOKIE","page":"PAGE"}`
      .replace("TIME", "{view.time}")
      .replace("COOKIE", view.cookie)
      .replace("PAGE", view.page)
  })

  signs = log.signs.map(sign => {
    `{"type":"TYPE","time":"TIME","cookie":"COOKIE","account":"ACCOUNT"}`
      .replace("TYPE", if sign.is_in { "sign_in" } else { "sign_out" })
      .replace("TIME", "{sign.time}")
      .replace("COOKIE", sign.cookie)
      .replace("ACCOUNT", sign.account)
  })

  (views + signs).join("\n")
}
