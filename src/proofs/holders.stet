// The lemmas behind the claims in holders.stet.
part of holders

// The history holds what the trail does.
spec fn History.tells_of(self, trail: Trail) -> Bool {
  (every sign in @signs { trail.signs.has(sign) })
    and (every sign in trail.signs { @signs.has(sign) })
    and @sittings.are_of(trail.times, trail.pause)
    and @is_shared == trail.is_shared()
}

spec fn History.is_turn_of(self, held: HeldView) -> Bool {
  held.turn <= @signs.size
    and every at, sign in @signs { (at < held.turn) == (sign.time <= held.view.time) }
}

// The sign at this position is a sign-in, which none of the others before this turn has ended.
spec fn is_open_at(signs: [Sign], at: Int, turn: Int) -> Bool {
  0 <= at < turn <= signs.size and signs[at].is_in and every later in at + 1..turn {
    if signs[later].is_in {
      signs[later].time == signs[at].time
    } else {
      signs[later].account != signs[at].account
    }
  }
}

spec fn is_open_sign_in(found: Size?, signs: [Sign], turn: Int) -> Bool {
  match found {
    some(at) => is_open_at(signs, at, turn)
    none => every at in 0..turn { not is_open_at(signs, at, turn) }
  }
}

spec fn are_open_sign_ins(found: [Size?], signs: [Sign]) -> Bool {
  found.size == signs.size + 1 and every turn, each in found { is_open_sign_in(each, signs, turn) }
}

proof fn duplicates_change_no_sitting(views: [View], signs: [Sign], times: [Moment], pause: Pause) {
  require identical(times, times_of(views, signs.deduped()))

  claim evidence.have_same_items(times, times_of(views, signs))
  claim every time: Moment {
    pauses.follows_closely(time, times, pause)
      == pauses.follows_closely(time, times_of(views, signs), pause)
  }

  evidence.times_are_kept(views, signs, views, signs.deduped())
  evidence.times_are_kept(views, signs.deduped(), views, signs)

  // The two lists have the same times, and sittings depend on nothing else.
  pauses.only_members_matter(times, times_of(views, signs), pause)
}

proof fn filter_is_sorted(signs: [Sign], cookie: Id) {
  require signs.is_sorted()

  claim signs.filter(sign => sign.cookie == cookie).is_sorted()
}

proof fn turns_tell_people_apart(
  history: History,
  a: HeldView,
  b: HeldView,
  views: [View],
  signs: [Sign],
  pause: Pause,
) {
  require history.tells_of(trail_of(a.view.cookie, views, signs, pause))
  require a.view.cookie == b.view.cookie
  require history.is_turn_of(a), history.is_turn_of(b)

  claim (a.visitor() == b.visitor()) == is_same_person(a, b, signs)

  if a.turn != b.turn {
    between = history.signs[min(a.turn, b.turn)]
    prove signs.has(between) and (between.time <= a.view.time) != (between.time <= b.view.time)
  }
}

// What a cookie's history says of its views is true of them in the whole log.
proof fn cookie_is_attributed(
  history: History,
  attributed: [HeldView],
  cookie: Id,
  views: [View],
  signs: [Sign],
  pause: Pause,
) {
  spec trail = trail_of(cookie, views, signs, pause)

  require history.tells_of(trail)
  require every held in attributed { held.view.cookie == cookie and history.is_turn_of(held) }
  require every held in attributed { trail.justifies(held.holder, held.view.time) }

  claim every held in attributed { is_justified(held, views, signs, pause) }
  claim every a in attributed {
    every b in attributed { (a.visitor() == b.visitor()) == is_same_person(a, b, signs) }
  } by {
    turns_tell_people_apart(history, a, b, views, signs, pause)
  }
}

spec fn is_tie(a: Sign, b: Sign) -> Bool { a.time == b.time and a.is_in == b.is_in }

// Signs that tie are side by side, so looking at two neighbors finds any other account's.
proof fn ties_are_found(history: History, at: Int) {
  require 0 <= at < history.signs.size

  claim history.is_tied(at) == any other in history.signs {
    is_tie(other, history.signs[at]) and other.account != history.signs[at].account
  }
}

proof fn nearness_is_found(history: History, trail: Trail, sign: Sign, time: Moment) {
  require history.tells_of(trail)

  claim history.sittings.are_together(sign.time, time) == trail.is_near(sign, time)
}

// The history's sign before a view stands for all that came before it.
proof fn last_is_found(history: History, trail: Trail, time: Moment, turn: Size) {
  require history.tells_of(trail), 0 < turn <= history.signs.size
  require every at, sign in history.signs { (at < turn) == (sign.time <= time) }

  spec last = history.signs[turn - 1]
  claim trail.is_last(last, time)
  claim every sign in trail.signs { trail.is_last(sign, time) == is_tie(sign, last) }
  claim trail.has_earlier_in_sitting(time) == trail.is_near(last, time)
}

// The history's open sign-in stands for all that tie with it.
proof fn open_is_found(history: History, trail: Trail, time: Moment, turn: Size) {
  require history.tells_of(trail), turn <= history.signs.size
  require every at, sign in history.signs { (at < turn) == (sign.time <= time) }

  claim if history.open_sign_ins[turn] is some(at) {
    at < turn
      and trail.is_open(history.signs[at], time)
      and trail.is_signed_in(time) == trail.is_near(history.signs[at], time)
      and every sign in trail.signs {
        trail.is_last_sign_in(sign, time) == is_tie(sign, history.signs[at])
      }
  } else {
    not trail.is_signed_in(time)
  }

  prove every at, sign in history.signs {
    is_open_at(history.signs, at, turn) == trail.is_open(sign, time)
  }
}

proof fn next_is_found(history: History, trail: Trail, time: Moment, turn: Size) {
  require history.tells_of(trail), turn < history.signs.size
  require every at, sign in history.signs { (at < turn) == (sign.time <= time) }

  spec next = history.signs[turn]
  claim trail.is_next(next, time)
  claim every sign in trail.signs { trail.is_next(sign, time) == is_tie(sign, next) }
  claim trail.has_later_in_sitting(time) == trail.is_near(next, time)
}

proof fn holder_is_justified(history: History, view: View, turn: Size, trail: Trail) {
  require history.tells_of(trail), turn <= history.signs.size
  require every at, sign in history.signs { (at < turn) == (sign.time <= view.time) }

  claim trail.justifies(history.holder(view, turn), view.time)

  open_is_found(history, trail, view.time, turn)
  if history.open_sign_ins[turn] is some(at) {
    nearness_is_found(history, trail, history.signs[at], view.time)
    ties_are_found(history, at)
  }

  if turn > 0 {
    last_is_found(history, trail, view.time, turn)
    nearness_is_found(history, trail, history.signs[turn - 1], view.time)
    ties_are_found(history, turn - 1)
  } else {
    prove not trail.has_earlier_in_sitting(view.time) and not trail.is_signed_in(view.time)
  }

  if turn < history.signs.size {
    next_is_found(history, trail, view.time, turn)
    nearness_is_found(history, trail, history.signs[turn], view.time)
    ties_are_found(history, turn)
  } else {
    prove not trail.has_later_in_sitting(view.time)
  }

  holder = history.holder(view, turn)
  prove trail.has_just_signed_out(view.time) == (holder is :known(:after_sign_out, _))
  prove trail.has_just_signed_out(view.time)
    or trail.is_contested(view.time) == (holder is :unknown(:contested))
}
