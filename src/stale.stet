// Stale sign-outs, which are late or repeats. A server may log one long after someone else has
// taken over the computer, or its account has signed out, so it says nothing about who was there.
import ./events { Id, Sign }

part proofs/stale

spec fn is_earlier_sign_in(earlier: Sign, sign: Sign) -> Bool {
  earlier.is_in and earlier.cookie == sign.cookie and earlier.time < sign.time
}

// The sign is a sign-out. Before its instant, its account has signed in on its cookie, and another
// account has signed in after the last of those sign-ins.
pub spec fn is_late(sign: Sign, signs: [Sign]) -> Bool {
  opaque
  not sign.is_in
    and (any own in signs {
      is_earlier_sign_in(own, sign) and own.account == sign.account
    })
    and any other in signs {
      is_earlier_sign_in(other, sign) and other.account != sign.account and every own in signs {
        if is_earlier_sign_in(own, sign) and own.account == sign.account { own.time < other.time }
      }
    }
}

// The sign is a sign-out. Before its instant, its account has signed out on its cookie, and hasn't
// signed in there at or after that earlier sign-out's instant.
pub spec fn is_repeat(sign: Sign, signs: [Sign]) -> Bool {
  opaque
  not sign.is_in and any first in signs { repeats(sign, first, signs) }
}

pub spec fn repeats(sign: Sign, first: Sign, signs: [Sign]) -> Bool {
  not first.is_in
    and first.cookie == sign.cookie
    and first.account == sign.account
    and first.time < sign.time
    and every own in signs {
      if is_earlier_sign_in(own, sign) and own.account == sign.account { own.time < first.time }
    }
}

pub spec fn is_stale(sign: Sign, signs: [Sign]) -> Bool {
  is_late(sign, signs) or is_repeat(sign, signs)
}

// The signs that count, which are all but the stale sign-outs.
pub spec fn counted(signs: [Sign]) -> [Sign] {
  claim every sign in signs {
    if sign.is_in { result.has(sign) }
  }

  signs.filter(sign => not is_stale(sign, signs))
}

fn find_late(signs: [Sign]) -> Set<Sign> {
  proved require signs.is_sorted()

  claim every sign in signs { result.has(sign) == is_late(sign, signs) }

  var found = Set<Sign>()
  var by_account = Map<Id, Size>()  // Where each account last signed in on this cookie.
  var latest: Size = 0              // Where anyone did.
  for at, sign in signs {
    invariant every each in found { is_late(each, signs) }
    invariant every done in 0..at {
      if is_late(signs[done], signs) { found.has(signs[done]) }
    }

    invariant are_last_sign_ins(by_account, latest, signs, at)

    proof lateness_is_found(by_account, latest, signs, at)
    if at > 0 and signs[at - 1].cookie != sign.cookie { by_account.clear() }

    // Sign-outs sort before sign-ins, so none that's been seen is at this sign-out's instant.
    if sign.is_in {
      by_account[sign.account] = at
      latest = at
    } else if by_account.get(sign.account) is some(own) and signs[own].time < signs[latest].time {
      found.add(sign)
    }
  }

  found
}

fn find_repeats(signs: [Sign]) -> Set<Sign> {
  proved require signs.is_sorted()

  claim every sign in signs { result.has(sign) == is_repeat(sign, signs) }

  var found = Set<Sign>()
  var signed_out = Map<Id, Size>()  // Where each account that's out of this cookie first left it.
  for at, sign in signs {
    invariant every each in found { is_repeat(each, signs) }
    invariant every done in 0..at {
      if is_repeat(signs[done], signs) { found.has(signs[done]) }
    }

    invariant are_first_sign_outs(signed_out, signs, at)

    proof repeat_is_found(signed_out, signs, at)
    if at > 0 and signs[at - 1].cookie != sign.cookie { signed_out.clear() }

    // Sign-outs sort before sign-ins, so a sign-in undoes those at its own instant.
    if sign.is_in {
      signed_out.swap_remove(sign.account)
    } else if signed_out.get(sign.account) is some(first) {
      if signs[first].time < sign.time { found.add(sign) }
    } else {
      signed_out[sign.account] = at
    }
  }

  found
}

pub fn remove_stale(edit signs: List<Sign>) {
  proved require signs.is_sorted()

  claim identical(signs, counted(old signs))
  claim signs.is_sorted()

  late = find_late(signs)
  repeated = find_repeats(signs)
  signs.retain(sign => not late.has(sign) and not repeated.has(sign))
}
