// Works out who held a cookie when each page was viewed.
import ./events { Id, Sign, View }
import ./evidence { Trail, is_justified, times_of, trail_of }
import ./pauses { Pause, Sittings }

part proofs/holders

// How long the page that a sign-out leads to may take to be shown.
const max_landing_delay = 5s

// Why a view is joined to an account. A report ends each phrase with the time of the evidence.
pub table JoinReason | phrase: Str {
  after_sign_out     | "just after the sign-out at"
  signed_in          | "signed in since"
  before_sign_in     | "same sitting as the later sign-in at"
  before_sign_out    | "same sitting as the later sign-out at"
  still_signed_in    | "the cookie's only account, not signed out since"
  only_account       | "the cookie's only account, first seen at"
}

// Why a view stays anonymous.
pub table Doubt | phrase: Str {
  no_sign_in    | "nobody signed in"
  contested     | "two accounts could claim it"
  shared_cookie | "several accounts use the cookie, and none was seen in this sitting"
  signed_out    | "after a sign-out"
}

pub type Holder = known(reason: JoinReason, evidence: Sign) | unknown(doubt: Doubt)

// `turn` counts the cookie's sign-ins and sign-outs so far.
pub data HeldView { view: View, holder: Holder, turn: Size }

// Whose activity a view is part of. Strangers in different turns may be different people.
pub type Visitor = account(Id) | stranger(cookie: Id, turn: Size)

pub fn HeldView.visitor(self) -> Visitor {
  match @holder {
    :known(_, evidence) => :account(evidence.account)
    :unknown(_) => :stranger(@view.cookie, @turn)
  }
}

// Both views are joined to one account, or both are anonymous and on one cookie, where nobody
// signed in or out between them.
pub spec fn is_same_person(a: HeldView, b: HeldView, signs: [Sign]) -> Bool {
  match (a.holder, b.holder) {
    (:known(_, first), :known(_, second)) => first.account == second.account
    (:unknown(_), :unknown(_)) => a.view.cookie == b.view.cookie and every sign in signs {
      sign.cookie != a.view.cookie or (sign.time <= a.view.time) == (sign.time <= b.view.time)
    }
    else => false
  }
}

// Two of the views have one visitor exactly when they're the same person's.
pub spec fn tells_people_apart(views: [HeldView], signs: [Sign]) -> Bool {
  every a in views {
    every b in views { (a.visitor() == b.visitor()) == is_same_person(a, b, signs) }
  }
}

// Returns, for each turn, the position of a sign-in that's still in force. One lasts until its own
// account signs out, or there's a later sign-in.
fn find_open_sign_ins(signs: [Sign]) -> List<Size?> {
  claim are_open_sign_ins(result, signs)

  var found: List<Size?> = [none]
  var open = Map<Id, Size>()  // This only has several if they signed in at one instant.
  for at, sign in signs {
    invariant found.size == at + 1
    invariant every turn, each in found { is_open_sign_in(each, signs, turn) }
    invariant every account, position in open {
      is_open_at(signs, position, at) and signs[position].account == account
    }

    invariant every position in 0..at {
      if is_open_at(signs, position, at) { open.has(signs[position].account) }
    }

    if sign.is_in {
      if not open.is_empty() and signs[open.value_at(0)].time != sign.time { open = Map() }
      open[sign.account] = at
    } else {
      open.swap_remove(sign.account)
    }

    found.push(if open.is_empty() { none } else { open.value_at(0) })
  }

  found
}

// What's known about one cookie. Its signs are in order, with no duplicates.
type History { signs: List<Sign>, open_sign_ins: List<Size?>, sittings: Sittings, is_shared: Bool }
  claim are_open_sign_ins(@open_sign_ins, @signs)
  claim every j in 0..@signs.size {
    every i in 0..j { @signs[i] < @signs[j] }
  }
  claim every sign in @signs { sign.cookie == @signs[0].cookie }

fn History.new(views: [View], take signs: List<Sign>, pause: Pause) -> History {
  proved require signs.is_sorted(), every sign in signs { sign.cookie == signs[0].cookie }

  claim result.tells_of(Trail { signs: old signs, times: times_of(views, old signs), pause })

  signs.dedup()
  times: List<Moment> = views.map(view => view.time) + signs.map(sign => sign.time)
  proof duplicates_change_no_sitting(views, old signs, times, pause)
  is_shared = signs.any(sign => sign.account != signs[0].account)
  open_sign_ins = find_open_sign_ins(signs)
  History { signs, open_sign_ins, sittings: Sittings(times, pause), is_shared }
}

// Returns the sign at this position, if there's one and it's in the view's sitting.
fn History.sign_near(self, at: Int, view: View) -> read Sign? {
  sign = try @signs.get(at)
  if @sittings.are_together(sign.time, view.time) { sign } else { none }
}

// Says whether another account did the same at the same instant, so that the log can't tell which
// came first.
fn History.is_tied(self, at: Int) -> Bool {
  sign = @signs[at]
  [at - 1, at + 1].any(beside => {
    @signs.get(beside) is some(other) and other.time == sign.time and other.is_in == sign.is_in
  })
}

// The view comes after `turn` of the cookie's signs, and before the rest.
fn History.holder(self, view: View, turn: Size) -> Holder {
  before = @sign_near(turn - 1, view)
  after = @sign_near(turn, view)

  if @open_sign_ins[turn] is some(at) and @sign_near(at, view) is some(sign_in) {
    // If someone else is the one to sign out, their sign-in is missing from the log.
    is_contradicted =
      after is some(next) and not next.is_in and (next.account != sign_in.account or @is_tied(turn))
    if is_contradicted or @is_tied(at) { return :unknown(:contested) }
    return :known(:signed_in, sign_in)
  }

  // Nobody is signed in, so `before` is a sign-out.
  if before is some(left)
      and view.time - left.time <= max_landing_delay
      and not @is_tied(turn - 1) {
    return :known(:after_sign_out, left)
  }

  if after is some(next) {
    is_handover = before is some(left) and (left.account != next.account or @is_tied(turn - 1))
    if is_handover or @is_tied(turn) { return :unknown(:contested) }
    return :known(if next.is_in { :before_sign_in } else { :before_sign_out }, next)
  }

  if before is not none { :unknown(:signed_out) } else { @holder_from_afar(turn) }
}

// With nothing to go by in a view's sitting, only a cookie that nobody else uses gives an account.
fn History.holder_from_afar(self, turn: Size) -> Holder {
  first = @signs.first() else return :unknown(:no_sign_in)
  if @is_shared { return :unknown(:shared_cookie) }
  latest = @signs.get(turn - 1) else return :known(:only_account, first)
  if latest.is_in { :known(:still_signed_in, latest) } else { :unknown(:signed_out) }
}

fn History.attribute(self, view: View) -> HeldView {
  claim result.view == view
  claim @is_turn_of(result)
  claim every trail: Trail {
    if @tells_of(trail) { trail.justifies(result.holder, view.time) }
  } by {
    holder_is_justified(self, view, result.turn, trail)
  }

  // A view at the instant of a sign comes after it, as the page that it leads to does.
  turn = @signs.partition_point(sign => sign.time <= view.time)
  HeldView { view, holder: @holder(view, turn), turn }
}

fn History.attribute_all(self, views: [View]) -> List<HeldView> {
  claim result.map(held => held.view) == views
  claim every held in result { @is_turn_of(held) }
  claim every trail: Trail {
    if @tells_of(trail) {
      every held in result { trail.justifies(held.holder, held.view.time) }
    }
  }

  views.map(view => @attribute(view))
}

// Returns each view with its holder.
pub fn attribute(views: [View], signs: [Sign], pause: Pause) -> List<HeldView> {
  require views.is_sorted(), signs.is_sorted()

  claim result.map(held => held.view) == views
  claim every each in result { is_justified(each, views, signs, pause) }
  claim tells_people_apart(result, signs)

  signs_by_cookie = signs.group_by(sign => sign.cookie)
  var held = List<HeldView>()
  cookies = views.chunks_by(view => view.cookie)
  proof events.cookies_are_whole(views)
  for at, on_cookie in cookies {
    invariant held.map(each => each.view) == cookies[..at].flat_map(chunk => chunk)
    invariant every each in held { is_justified(each, views, signs, pause) }
    invariant tells_people_apart(held, signs)
    invariant every each in held {
      every later in at..cookies.size { each.view.cookie != cookies[later][0].cookie }
    }

    cookie = on_cookie[0].cookie
    own_signs = signs_by_cookie.get(cookie) else []
    prove identical(own_signs, signs.filter(sign => sign.cookie == cookie))
    proof filter_is_sorted(signs, cookie)
    history = History(on_cookie, own_signs, pause)
    attributed = history.attribute_all(on_cookie)
    proof cookie_is_attributed(history, attributed, cookie, views, signs, pause)
    held.append(attributed)
  }

  held
}
