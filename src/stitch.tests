import random
import ./holders { HeldView }
import ./model { Outcome, Placed, expected_outcome }
import ./samples { combined, moment, morning, on_cookie, polling, random_log }

// Gives each session's account, or ? if it has none, and its pages.
fn outline(logs: [Events]) -> List<Text> {
  stitch(combined(logs), Rules { pause: 30m, robot_run: 10 }).sessions.map(session => {
    name: Text = session.account() else "?"
    "{name} {session.views.map(held => held.view.page).join(" ")}"
  })
}

test "one person's devices share a session, and one bridges the other's pause" {
  laptop = on_cookie("laptop", "0/a 1+ann 40/c 41+ann")
  phone = on_cookie("phone", "20/b 21+ann")
  expect outline([laptop, phone]) == ["ann /a /b /c"]
}

test "two people who take turns at one computer have a session each" {
  expect outline([on_cookie("c", "0/a 1+ann 2/b 3+bob 4/c 5+ann 6/d")])
    == ["ann /a /b /d", "bob /c"]
}

test "a switch of accounts may log the new sign-in before the old sign-out" {
  story = "0+ann 1/a 2+bob 3-ann 4/b 5/c 6+ann 7-bob 8/d"
  expect outline([on_cookie("c", story)]) == ["ann /a /d", "bob /b /c"]
}

test "strangers on either side of someone's turn are kept apart" {
  story = "0-ann 1/a 2/b 3+bob 4/c 5-bob 6/d"
  expect outline([on_cookie("c", story)]) == ["? /a /b", "bob /c", "? /d"]
}

test "an account isn't confused with a cookie of the same name" {
  expect outline([on_cookie("ann", "0/a"), on_cookie("c", "1+ann 2/b")]) == ["? /a", "ann /b"]
}

test "a page that refreshes itself doesn't keep a sitting alive" {
  refreshes = polling("/live", 10, first_minute: 10, minutes_apart: 10)
  log = on_cookie("c", "0+ann 1/a {refreshes} 104/b 105+bob")
  expect outline([log]) == ["ann /a", "bob /b"]
}

test "a robot's view just after a sign-out is still set aside" {
  refreshes = List.filled_by(10, at => "{1 + at}:01/live").join(" ")
  expect outline([on_cookie("c", "0+ann 0:07/a 1-ann {refreshes}")]) == ["ann /a"]
}

fn placed(held: HeldView, session: Session) -> Placed {
  account: Text? = session.account()
  match held.holder {
    :known(reason, evidence) => {
      Placed { view: held.view, account, reason: reason.name, evidence_time: evidence.time }
    }
    :unknown(doubt) => Placed { view: held.view, account, reason: doubt.name }
  }
}

fn outcome(report: Report) -> Outcome {
  Outcome {
    sessions: report.sessions.map(session => session.views.map(held => placed(held, session))),
    robots: report.robots.map(robot => robot.views),
  }
}

test "random logs match the model, in any order, and reach every reason" {
  set_time_limit(120s)
  var rng = random.new(1), reasons = Set<Text>(), robot_count = 0
  for _ in 0..3000 {
    var log = random_log(edit rng)
    rules = Rules { pause: 1m * (1 + rng.below(6)), robot_run: 3 + rng.below(2) }
    report = stitch(log, rules)
    found = outcome(report)
    expect found == expected_outcome(log, rules.pause, rules.robot_run)

    rng.shuffle(edit log.views)
    rng.shuffle(edit log.signs)
    expect stitch(log, rules) == report

    for session in found.sessions { reasons.extend(session.map(view => view.reason)) }
    robot_count += report.robots.size
  }

  expect reasons.size == holders.JoinReason.all.size + holders.Doubt.all.size
  expect robot_count > 100
}

test "adding a late or a repeat sign-out to a random log changes nothing" {
  var rng = random.new(each(3, 6)), late_count = 0, repeat_only_count = 0
  for _ in 0..1000 {
    log = random_log(edit rng)
    rules = Rules { pause: 1m * (1 + rng.below(6)), robot_run: 3 }
    known = rng.choice(log.signs) else continue
    added = Sign { ..known, is_in: false, time: moment(morning) + 1m * rng.below(24) }
    is_late = model.is_late(added, log.signs)
    if not is_late and not model.is_repeat(added, log.signs) { continue }
    expect stitch(Events { ..log, signs: log.signs + [added] }, rules) == stitch(log, rules)
    if is_late { late_count += 1 } else { repeat_only_count += 1 }
  }

  expect late_count > 20 and repeat_only_count > 50
}

test "any log at all matches the model" (log: Events, pause: Pause) {
  expect outcome(stitch(log, Rules { pause, robot_run: 3 })) == expected_outcome(log, pause, 3)
}

// Random logs seldom have three or more signs that tie in just the wrong way.
test "every arrangement of two accounts' signs around a view matches the model" {
  set_time_limit(120s)
  view = each("3/", "2:05/")
  signs = ["1", "2", "4", "5"].flat_map(minute => {
    ["+ann", "-ann", "+bob", "-bob"].map(action => "{minute}{action}")
  })

  for choice in 0..1 << signs.size {
    if u32(choice).count_ones() > 5 { continue }
    var story: Text = view
    for bit, sign in signs {
      if ((choice >> bit) & 1) == 1 { story += " {sign}" }
    }

    log = on_cookie("c", story)
    for pause in [1m, 2m, 3m] {
      expect outcome(stitch(log, Rules { pause, robot_run: 3 })) == expected_outcome(log, pause, 3)
    }
  }
}
