// A slow and plain version of the rules in README.md, which calls none of the program's code.
import ./events { Events, Sign, View }

pub data Placed { view: View, account: Text?, reason: Text, evidence_time: Moment? = none }
pub data Outcome { sessions: List<List<Placed>>, robots: List<List<View>> }

fn is_robot(view: View, views: [View], run: Int) -> Bool {
  times = views.filter(other => other.cookie == view.cookie).map(other => other.time)
  beats = Set.of(times).keys().sorted()
  for start in 0..beats.size {
    window = beats.slice(start, start + run) else continue
    var gaps = List<Duration>()
    for at in 1..run { gaps.push(window[at] - window[at - 1]) }
    is_even = gaps.all(a => gaps.all(b => (a - b) * 10 <= b and a - b <= 5s))
    if is_even and window.has(view.time) { return true }
  }

  false
}

// Two times are in one sitting if each event from the first until the second is soon followed.
fn in_one_sitting(a: Moment, b: Moment, times: [Moment], pause: Duration) -> Bool {
  times.all(time => {
    not (min(a, b) <= time < max(a, b)) or times.any(next => time < next < time + pause)
  })
}

pub fn is_late(sign: Sign, signs: [Sign]) -> Bool {
  if sign.is_in { return false }
  earlier =
    signs.filter(other => other.is_in and other.cookie == sign.cookie and other.time < sign.time)
  own = earlier.filter(other => other.account == sign.account).map(other => other.time).max()
    else return false
  earlier.any(other => other.account != sign.account and other.time > own)
}

pub fn is_repeat(sign: Sign, signs: [Sign]) -> Bool {
  own = signs.filter(other => {
    other.cookie == sign.cookie and other.account == sign.account and other.time < sign.time
  })

  not sign.is_in
    and own.any(out => not out.is_in and not own.any(back => back.is_in and back.time >= out.time))
}

fn joined(view: View, reason: Str, sign: Sign) -> Placed {
  Placed { view, account: sign.account, reason, evidence_time: sign.time }
}

fn anonymous(view: View, reason: Str) -> Placed { Placed { view, account: none, reason } }

fn place(view: View, human: [View], all_signs: [Sign], pause: Duration) -> Placed {
  signs = all_signs.filter(sign => sign.cookie == view.cookie)
  if signs.is_empty() { return anonymous(view, "no_sign_in") }
  times: List<Moment> = human.filter(other => other.cookie == view.cookie).map(other => other.time)
    + signs.map(sign => sign.time)

  // The signs on each side of the view in its sitting. There are several if they tie.
  near = signs.filter(sign => in_one_sitting(sign.time, view.time, times, pause))
  past = near.filter(sign => sign.time <= view.time)
  future = near.filter(sign => sign.time > view.time)
  before = past.filter(a => past.all(b => (b.time, b.is_in) <= (a.time, a.is_in)))
  after = future.filter(a => future.all(b => (b.time, b.is_in) >= (a.time, a.is_in)))

  // Only its own account's sign-out ends the last sign-in.
  sign_ins = past.filter(a => a.is_in and past.all(b => not b.is_in or b.time <= a.time))
  is_signed_in = sign_ins.any(a => past.all(b => b.account != a.account or b.time <= a.time))
  if not is_signed_in and before.first() is some(last) and not last.is_in {
    is_alone = before.all(sign => sign.account == last.account)
    if is_alone and view.time <= last.time + 5s { return joined(view, "after_sign_out", last) }
  }

  if is_signed_in or not after.is_empty() {
    claims = if is_signed_in {
      sign_ins + after.filter(sign => not sign.is_in)
    } else {
      before + after
    }

    if claims.any(sign => sign.account != claims[0].account) { return anonymous(view, "contested") }
    if is_signed_in { return joined(view, "signed_in", sign_ins[0]) }
    return joined(view, if after[0].is_in { "before_sign_in" } else { "before_sign_out" }, after[0])
  }

  if not before.is_empty() { return anonymous(view, "signed_out") }
  if Set.of(signs.map(sign => sign.account)).size > 1 { return anonymous(view, "shared_cookie") }
  match signs.filter(sign => sign.time <= view.time).max_by(sign => (sign.time, sign.is_in)) {
    some(sign) if sign.is_in => joined(view, "still_signed_in", sign)
    some(_) => anonymous(view, "signed_out")
    none => joined(view, "only_account", signs.sorted_by(sign => sign.time)[0])
  }
}

fn is_same_person(earlier: Placed, later: Placed, signs: [Sign]) -> Bool {
  if earlier.account is not none or later.account is not none {
    return earlier.account == later.account
  }

  (a, b) = (earlier.view, later.view)
  a.cookie == b.cookie
    and not signs.any(sign => { sign.cookie == a.cookie and a.time < sign.time <= b.time })
}

pub fn expected_outcome(log: Events, pause: Duration, run: Int) -> Outcome {
  human = log.views.filter(view => not is_robot(view, log.views, run))
  signs = log.signs.filter(sign => not is_late(sign, log.signs) and not is_repeat(sign, log.signs))
  var sessions = List<List<Placed>>()
  for view in human.sorted_by(view => (view.time, view.cookie, view.page)) {
    placed = place(view, human, signs, pause)
    open = sessions.find_where(session => session.any(other => {
      is_same_person(other, placed, signs) and view.time - other.view.time < pause
    }))

    if open is some(at) { sessions[at].push(placed) } else { sessions.push([placed]) }
  }

  // A robot ends where its cookie's views do, or at one that isn't a robot's.
  robots = log.views
    .sorted_by(view => (view.cookie, view.time, view.page))
    .chunks_by(view => (view.cookie, human.has(view)))
    .filter_map(views => if human.has(views[0]) { none } else { copy views })
  Outcome { sessions, robots }
}
