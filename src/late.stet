// Late sign-outs. A server may log one when a sign-in expires, long after someone else has taken
// over the computer, so it says nothing about who was there.
import ./events { Sign }

spec fn is_earlier_sign_in(earlier: Sign, sign: Sign) -> Bool {
  earlier.is_in and earlier.cookie == sign.cookie and earlier.time < sign.time
}

// The sign is a sign-out. Before its instant, its account has signed in on its cookie, and another
// account has signed in after the last of those sign-ins.
pub spec fn is_late(sign: Sign, signs: [Sign]) -> Bool {
  not sign.is_in
    and (any own in signs {
      is_earlier_sign_in(own, sign) and own.account == sign.account
    })
    and any other in signs {
      is_earlier_sign_in(other, sign) and other.account != sign.account and every own in signs {
        if is_earlier_sign_in(own, sign) and own.account == sign.account { own.time < other.time }
      }
    }
}
