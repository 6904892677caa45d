// The lemmas behind the claims in stale.stet.
part of stale

// These are the last sign-ins before this position, on the cookie of the sign that precedes it.
spec fn are_last_sign_ins(by_account: Map<Id, Size>, latest: Int, signs: [Sign], end: Int) -> Bool {
  0 <= end <= signs.size
    and (every account, at in by_account {
      at <= latest < end
        and signs[at].is_in
        and signs[at].account == account
        and signs[at].cookie == signs[end - 1].cookie
        and signs[latest].is_in
    })
    and every at in 0..end {
      if signs[at].is_in and signs[at].cookie == signs[end - 1].cookie {
        by_account.get(signs[at].account) is some(last) and at <= last
      }
    }
}

// Another account has signed in since this one just if the cookie's latest sign-in is later.
proof fn lateness_is_found(by_account: Map<Id, Size>, latest: Int, signs: [Sign], at: Int) {
  require signs.is_sorted(), at < signs.size, are_last_sign_ins(by_account, latest, signs, at)

  spec sign = signs[at]
  claim is_late(sign, signs)
    == (not sign.is_in
      and at > 0
      and signs[at - 1].cookie == sign.cookie
      and by_account.get(sign.account) is some(own)
      and signs[own].time < signs[latest].time)

  if not sign.is_in {
    prove every i, other in signs {
      is_earlier_sign_in(other, sign) == (i < at and other.is_in and other.cookie == sign.cookie)
    }

    prove every j in 0..at {
      every i in 0..j {
        if signs[i].cookie == sign.cookie {
          signs[j].cookie == sign.cookie and signs[i].time <= signs[j].time
        }
      }
    }

    if at > 0
        and signs[at - 1].cookie == sign.cookie
        and by_account.get(sign.account) is some(own) {
      prove every other in signs {
        if is_earlier_sign_in(other, sign) {
          other.time <= signs[latest].time
            and (other.account != sign.account or other.time <= signs[own].time)
        }
      }
    }
  }
}

// The sign at this position is a sign-out, and its account doesn't sign in again before `end`.
spec fn is_still_out(signs: [Sign], at: Int, end: Int) -> Bool {
  0 <= at < end <= signs.size and not signs[at].is_in and every later in at..end {
    not signs[later].is_in or signs[later].account != signs[at].account
  }
}

// These are each account's first such sign-out, on the cookie of the sign that precedes `end`.
spec fn are_first_sign_outs(signed_out: Map<Id, Size>, signs: [Sign], end: Int) -> Bool {
  0 <= end <= signs.size
    and (every account, at in signed_out {
      is_still_out(signs, at, end)
        and signs[at].account == account
        and signs[at].cookie == signs[end - 1].cookie
    })
    and every at in 0..end {
      if is_still_out(signs, at, end) and signs[at].cookie == signs[end - 1].cookie {
        signed_out.get(signs[at].account) is some(first) and first <= at
      }
    }
}

// A sign-out repeats an earlier one just if it repeats the first that's still in force.
proof fn repeat_is_found(signed_out: Map<Id, Size>, signs: [Sign], at: Int) {
  require signs.is_sorted(), at < signs.size, are_first_sign_outs(signed_out, signs, at)

  spec sign = signs[at]
  claim is_repeat(sign, signs)
    == (not sign.is_in
      and at > 0
      and signs[at - 1].cookie == sign.cookie
      and signed_out.get(sign.account) is some(first)
      and signs[first].time < sign.time)

  if not sign.is_in {
    prove every i, other in signs {
      repeats(sign, other, signs)
        == (is_still_out(signs, i, at)
          and other.cookie == sign.cookie
          and other.account == sign.account
          and other.time < sign.time)
    }
  }
}

// The sign is the account's own sign-out, or someone else's sign-in. It's no later than `sign_out`,
// and follows all of the account's sign-ins before that.
pub spec fn ends_hold(sign: Sign, sign_out: Sign, signs: [Sign]) -> Bool {
  sign.cookie == sign_out.cookie
    and sign.time <= sign_out.time
    and sign.is_in == (sign.account != sign_out.account)
    and every own in signs {
      if is_earlier_sign_in(own, sign_out) and own.account == sign_out.account {
        own.time < sign.time
      }
    }
}

// A sign-out is only ignored if a sign that counts has already ended its account's hold.
pub proof fn hold_is_ended(sign_out: Sign, signs: [Sign]) {
  require signs.has(sign_out), not sign_out.is_in
  decreases signs.count(sign => sign.time < sign_out.time)

  claim any sign in counted(signs) { ends_hold(sign, sign_out, signs) }

  if signs.first_where(sign => repeats(sign_out, sign, signs)) is some(first) {
    hold_is_ended(first, signs)
  }
}

// Repeating or reordering signs, or adding sign-outs, makes no difference to what's late.
proof fn only_sign_ins_matter(a: [Sign], b: [Sign]) {
  require every sign in a { not sign.is_in or b.has(sign) }
  require every sign in b { not sign.is_in or a.has(sign) }

  claim every sign: Sign { is_late(sign, a) == is_late(sign, b) }
}

pub proof fn order_is_ignored(a: [Sign], b: [Sign]) {
  require is_permutation(a, b)

  claim is_permutation(counted(a), counted(b))

  only_sign_ins_matter(a, b)
  prove every sign: Sign { is_repeat(sign, a) == is_repeat(sign, b) }
}

pub proof fn adding_one_is_ignored(signs: [Sign], added: Sign) {
  require is_stale(added, signs)

  claim identical(counted(signs + [added]), counted(signs))

  more = signs + [added]

  // A sign-out that repeats a stale one is already stale without it.
  prove every sign in more {
    if not sign.is_in and repeats(sign, added, signs) { is_stale(sign, signs) }
  }

  filter_same(more, sign => not is_stale(sign, signs), sign => not is_stale(sign, more))
}

proof fn counted_stay_sorted(signs: [Sign]) {
  require signs.is_sorted()

  claim counted(signs).is_sorted()
}

pub proof fn sorting_keeps_them_equal(a: [Sign], b: [Sign]) {
  require is_permutation(counted(a), counted(b))

  claim identical(counted(a.sorted()), counted(b.sorted()))

  order_is_ignored(a.sorted(), a)
  order_is_ignored(b.sorted(), b)
  counted_stay_sorted(a.sorted())
  counted_stay_sorted(b.sorted())
  permutation_sorted(counted(a.sorted()), counted(b.sorted()), (x, y) => x < y)
}
