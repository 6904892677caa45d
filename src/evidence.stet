// What a log shows about who held a cookie: the README's table of reasons, as terms for claims.
// Nothing here depends on the order of events, or calls the code that it judges.
import ./events { Id, Sign, View }
import ./holders { HeldView, Holder }
import ./stale { counted }
import ./pauses { Pause, in_one_sitting }

part proofs/evidence

// One cookie's sign-ins and sign-outs, and the times of all that people did on it.
pub spec data Trail { signs: List<Sign>, times: List<Moment>, pause: Pause }

pub spec fn times_of(views: [View], signs: [Sign]) -> [Moment] {
  views.map(view => view.time) + signs.map(sign => sign.time)
}

pub spec fn trail_of(cookie: Id, human_views: [View], signs: [Sign], pause: Pause) -> Trail {
  own_views = human_views.filter(view => view.cookie == cookie)
  own_signs = signs.filter(sign => sign.cookie == cookie)
  Trail { signs: own_signs, times: times_of(own_views, own_signs), pause }
}

// At one instant, sign-outs come before sign-ins.
spec fn precedes(a: Sign, b: Sign) -> Bool {
  a.time < b.time or a.time == b.time and not a.is_in and b.is_in
}

// The sign is the last before a view at this time, or ties for that.
pub spec fn Trail.is_last(self, sign: Sign, time: Moment) -> Bool {
  @signs.has(sign)
    and sign.time <= time
    and every other in @signs { other.time > time or not precedes(sign, other) }
}

// The sign is the first after a view at this time, or ties for that.
pub spec fn Trail.is_next(self, sign: Sign, time: Moment) -> Bool {
  @signs.has(sign)
    and sign.time > time
    and every other in @signs { other.time <= time or not precedes(other, sign) }
}

pub spec fn Trail.is_near(self, sign: Sign, time: Moment) -> Bool {
  in_one_sitting(sign.time, time, @times, @pause)
}

pub spec fn Trail.is_shared(self) -> Bool {
  any a in @signs {
    any b in @signs { a.account != b.account }
  }
}

// The sign is the last sign-in before a view at this time, or ties for that.
pub spec fn Trail.is_last_sign_in(self, sign: Sign, time: Moment) -> Bool {
  @signs.has(sign)
    and sign.is_in
    and sign.time <= time
    and every other in @signs { not (other.is_in and sign.time < other.time <= time) }
}

// By this time the sign's account has signed in, and hasn't signed out or been replaced.
pub spec fn Trail.is_open(self, sign: Sign, time: Moment) -> Bool {
  @is_last_sign_in(sign, time) and every other in @signs {
    not (other.account == sign.account and sign.time < other.time <= time)
  }
}

pub spec fn Trail.is_signed_in(self, time: Moment) -> Bool {
  any sign in @signs { @is_open(sign, time) and @is_near(sign, time) }
}

pub spec fn Trail.has_earlier_in_sitting(self, time: Moment) -> Bool {
  any sign in @signs { sign.time <= time and @is_near(sign, time) }
}

pub spec fn Trail.has_later_in_sitting(self, time: Moment) -> Bool {
  any sign in @signs { sign.time > time and @is_near(sign, time) }
}

// A view at this time is a page that the sign-out led to.
pub spec fn Trail.is_landing(self, sign: Sign, time: Moment) -> Bool {
  not @is_signed_in(time)
    and not sign.is_in
    and @is_last(sign, time)
    and @is_near(sign, time)
    and time - sign.time <= 5s
    and every other in @signs { not @is_last(other, time) or other.account == sign.account }
}

pub spec fn Trail.has_just_signed_out(self, time: Moment) -> Bool {
  any sign in @signs { @is_landing(sign, time) }
}

// The sign is in the view's sitting, and suggests that its account made the view. While someone is
// signed in, that's the last sign-in, and the next sign if it's a sign-out. Otherwise it's the
// signs on each side of the view, if there's one after it.
pub spec fn Trail.points_to(self, sign: Sign, time: Moment) -> Bool {
  @is_near(sign, time)
    and if @is_signed_in(time) {
      @is_last_sign_in(sign, time) or not sign.is_in and @is_next(sign, time)
    } else {
      @is_last(sign, time) and @has_later_in_sitting(time) or @is_next(sign, time)
    }
}

pub spec fn Trail.is_contested(self, time: Moment) -> Bool {
  any a in @signs {
    any b in @signs {
      a.account != b.account and @points_to(a, time) and @points_to(b, time)
    }
  }
}

// The holder and its reason are true of a view at this time.
pub spec fn Trail.justifies(self, holder: Holder, time: Moment) -> Bool {
  opaque
  if @has_just_signed_out(time) {
    return holder is :known(:after_sign_out, sign) and @is_landing(sign, time)
  }

  if @is_contested(time) { return holder is :unknown(:contested) }

  is_alone = not @has_earlier_in_sitting(time) and not @has_later_in_sitting(time)
  match holder {
    :known(:signed_in, sign) => @is_open(sign, time) and @is_near(sign, time)
    :known(:before_sign_in, sign) => {
      sign.is_in and @is_next(sign, time) and @is_near(sign, time) and not @is_signed_in(time)
    }
    :known(:before_sign_out, sign) => {
      not sign.is_in and @is_next(sign, time) and @is_near(sign, time) and not @is_signed_in(time)
    }
    :known(:still_signed_in, sign) => {
      is_alone and not @is_shared() and sign.is_in and @is_last(sign, time)
    }
    :known(:only_account, sign) => {
      is_alone
        and not @is_shared()
        and @is_next(sign, time)
        and @signs.all(any_sign => any_sign.time > time)
    }
    :unknown(:no_sign_in) => @signs.is_empty()
    :unknown(:shared_cookie) => is_alone and @is_shared()
    :unknown(:signed_out) => {
      not @is_signed_in(time)
        and not @has_later_in_sitting(time)
        and not (is_alone and @is_shared())
        and any sign in @signs { not sign.is_in and @is_last(sign, time) }
    }
    :known(:after_sign_out, _) | :unknown(:contested) => false
  }
}

// The view has the holder and the reason that its cookie's events call for.
pub spec fn is_justified(held: HeldView, human_views: [View], signs: [Sign], pause: Pause) -> Bool {
  trail_of(held.view.cookie, human_views, signs, pause).justifies(held.holder, held.view.time)
}

// The rest are about every view that's justified, as `stitch` claims that all in a session are.
// They say what must never go wrong without going by the table, so they'd catch a slip in it.

// The evidence is on the view's cookie, and nobody signed in or out there between the two, except
// that a sign-in outlasts other people's sign-outs.
spec fn is_nearest(evidence: Sign, view: View, signs: [Sign]) -> Bool {
  signs.has(evidence) and evidence.cookie == view.cookie and every other in signs {
    other.cookie != view.cookie
      or evidence.is_in
        and evidence.time < other.time
        and not other.is_in
        and other.account != evidence.account
      or not (evidence.time < other.time <= view.time or view.time < other.time < evidence.time)
  }
}

// A join rests on the nearest sign before or after the view.
pub proof fn join_rests_on_nearest_sign(
  held: HeldView,
  views: [View],
  signs: [Sign],
  pause: Pause,
) {
  require is_justified(held, views, signs, pause)

  claim if held.holder is :known(_, evidence) { is_nearest(evidence, held.view, signs) }
}

// Browsing is joined to a later sign-in in its sitting, unless another account is seen in that
// sitting by then.
pub proof fn browsing_is_joined_to_sign_in(
  held: HeldView,
  sign_in: Sign,
  views: [View],
  signs: [Sign],
  pause: Pause,
) {
  spec view = held.view
  spec trail = trail_of(view.cookie, views, signs, pause)

  require is_justified(held, views, signs, pause)
  require signs.has(sign_in), sign_in.is_in, sign_in.cookie == view.cookie
  require sign_in.time > view.time, trail.is_near(sign_in, view.time)
  require every other in signs {
    if other.cookie == view.cookie
        and other.time <= sign_in.time
        and trail.is_near(other, view.time) {
      other.account == sign_in.account
    }
  }

  claim held.visitor() == :account(sign_in.account)

  prove not trail.is_contested(view.time)
}

// Whoever signs in keeps the rest of the sitting's views, until they sign out or there's another
// sign-in. Only someone else's sign-out later in the sitting can put that in doubt, and even then
// nobody else gets them.
pub proof fn sign_in_lasts_until_ended(
  held: HeldView,
  sign_in: Sign,
  views: [View],
  signs: [Sign],
  pause: Pause,
) {
  spec view = held.view
  spec trail = trail_of(view.cookie, views, signs, pause)

  require is_justified(held, views, signs, pause)
  require signs.has(sign_in), sign_in.is_in, sign_in.cookie == view.cookie
  require sign_in.time <= view.time, trail.is_near(sign_in, view.time)
  require every other in trail.signs {
    if other != sign_in and sign_in.time <= other.time <= view.time {
      not other.is_in and (other.account != sign_in.account or other.time == sign_in.time)
    }
  }

  spec is_in_doubt = any other in trail.signs {
    not other.is_in
      and other.account != sign_in.account
      and other.time > view.time
      and trail.is_near(other, view.time)
  }

  claim held.visitor() == :account(sign_in.account)
    or is_in_doubt and held.holder is :unknown(:contested)

  prove trail.signs.has(sign_in)
}

// Signing out adds no visit. Whoever signs in and then out, with no other sign meanwhile, gets the
// sitting's views from their sign-in until 5 seconds after their sign-out.
pub proof fn sign_out_adds_no_visit(
  held: HeldView,
  sign_in: Sign,
  sign_out: Sign,
  views: [View],
  signs: [Sign],
  pause: Pause,
) {
  spec view = held.view
  spec trail = trail_of(view.cookie, views, signs, pause)

  require is_justified(held, views, signs, pause)
  require trail.signs.has(sign_in), sign_in.is_in, trail.signs.has(sign_out), not sign_out.is_in
  require sign_in.account == sign_out.account, sign_in.time < sign_out.time
  require sign_in.time <= view.time, view.time - sign_out.time <= 5s
  require trail.is_near(sign_out, view.time)
  require every other in trail.signs {
    other == sign_in
      or other == sign_out
      or other.time < sign_in.time
      or other.time > sign_out.time and other.time > view.time
  }

  claim held.visitor() == :account(sign_in.account)
}

// On a cookie that two accounts use, no join reaches across a long pause.
pub proof fn shared_cookie_joins_stay_in_sitting(
  held: HeldView,
  other: Sign,
  views: [View],
  signs: [Sign],
  pause: Pause,
) {
  spec view = held.view
  spec trail = trail_of(view.cookie, views, signs, pause)

  require is_justified(held, views, signs, pause), signs.has(other), other.cookie == view.cookie

  claim if held.holder is :known(_, sign) and sign.account != other.account {
    trail.is_near(sign, view.time)
  }
}

// An account that has signed out, and not back in, is given no view on that cookie more than 5
// seconds later, unless it signs in there later in the view's sitting. That holds however often it
// signs out again, and even if the sign-out was late or a repeat, and so was ignored.
pub proof fn sign_out_ends_hold(
  held: HeldView,
  sign_out: Sign,
  views: [View],
  all_signs: [Sign],
  pause: Pause,
) {
  spec view = held.view
  spec signs = counted(all_signs)
  spec trail = trail_of(view.cookie, views, signs, pause)

  require is_justified(held, views, signs, pause)
  require all_signs.has(sign_out), not sign_out.is_in, sign_out.cookie == view.cookie
  require sign_out.time <= view.time
  require every own in signs {
    if own.cookie == view.cookie and own.account == sign_out.account {
      if own.is_in and own.time <= view.time {
        own.time < sign_out.time
      } else if own.is_in or own.time <= sign_out.time {
        view.time - own.time > 5s or not trail.is_near(own, view.time)
      }
    }
  }

  claim held.visitor() != :account(sign_out.account)

  stale.hold_is_ended(sign_out, all_signs)
  prove any sign in trail.signs { stale.ends_hold(sign, sign_out, trail.signs) }

  // The account's later sign-outs only count once it has signed back in, which is after the view.
  prove every own in trail.signs {
    if not own.is_in and own.account == sign_out.account and own.time > sign_out.time {
      any back in trail.signs { view.time < back.time < own.time }
    }
  } by {
    prove own.is_in or not stale.repeats(own, sign_out, all_signs)
  }
}

// A view is only contested if two accounts are seen on its cookie in its sitting.
pub proof fn contest_takes_two(held: HeldView, views: [View], signs: [Sign], pause: Pause) {
  spec view = held.view
  spec trail = trail_of(view.cookie, views, signs, pause)

  require is_justified(held, views, signs, pause), held.holder is :unknown(:contested)

  claim any a in trail.signs {
    any b in trail.signs {
      a.account != b.account and trail.is_near(a, view.time) and trail.is_near(b, view.time)
    }
  }
}

// The table leaves the code no choice.
pub proof fn one_holder_is_justified(
  a: HeldView,
  b: HeldView,
  views: [View],
  signs: [Sign],
  pause: Pause,
) {
  require a.view == b.view
  require is_justified(a, views, signs, pause), is_justified(b, views, signs, pause)

  claim a.holder == b.holder
}
