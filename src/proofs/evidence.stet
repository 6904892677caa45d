// The lemmas about the terms in evidence.stet.
part of evidence

pub spec fn have_same_items<T: Exact + Equal>(a: [T], b: [T]) -> Bool {
  (every item in a { b.has(item) }) and every item in b { a.has(item) }
}

proof fn same_events_same_verdict(a: Trail, b: Trail, holder: Holder, time: Moment) {
  require have_same_items(a.signs, b.signs), have_same_items(a.times, b.times), a.pause == b.pause
  require a.justifies(holder, time)

  claim b.justifies(holder, time)

  prove every sign: Sign { a.is_near(sign, time) == b.is_near(sign, time) }
  prove every sign: Sign { a.is_last(sign, time) == b.is_last(sign, time) }
  prove every sign: Sign { a.is_next(sign, time) == b.is_next(sign, time) }
  prove a.is_shared() == b.is_shared()
  prove a.is_signed_in(time) == b.is_signed_in(time)
  prove a.has_earlier_in_sitting(time) == b.has_earlier_in_sitting(time)
  prove a.has_later_in_sitting(time) == b.has_later_in_sitting(time)
  prove every sign: Sign { a.is_landing(sign, time) == b.is_landing(sign, time) }
  prove a.has_just_signed_out(time) == b.has_just_signed_out(time)
  prove every sign: Sign { a.points_to(sign, time) == b.points_to(sign, time) }
  prove a.is_contested(time) == b.is_contested(time)
}

// Duplicating or reordering events changes no view's holder.
pub proof fn only_members_matter(
  held: HeldView,
  views: [View],
  signs: [Sign],
  other_views: [View],
  other_signs: [Sign],
  pause: Pause,
) {
  require have_same_items(views, other_views), have_same_items(signs, other_signs)
  require is_justified(held, views, signs, pause)

  claim is_justified(held, other_views, other_signs, pause)

  a = trail_of(held.view.cookie, views, signs, pause)
  b = trail_of(held.view.cookie, other_views, other_signs, pause)
  prove have_same_items(a.signs, b.signs)
  own = views.filter(view => view.cookie == held.view.cookie)
  other_own = other_views.filter(view => view.cookie == held.view.cookie)
  times_are_kept(own, a.signs, other_own, b.signs)
  times_are_kept(other_own, b.signs, own, a.signs)
  same_events_same_verdict(a, b, held.holder, held.view.time)
}

pub proof fn times_are_kept(views: [View], signs: [Sign], more_views: [View], more_signs: [Sign]) {
  require every view in views { more_views.has(view) }, every sign in signs { more_signs.has(sign) }

  claim every time in times_of(views, signs) { times_of(more_views, more_signs).has(time) }
}
