import ./stale { remove_stale }
import ./samples { on_cookie }

// Says who held the cookie at each view in a story, and why.
fn holders(story: Str) -> Text {
  log = on_cookie("c", story)
  var signs = log.signs.sorted()
  remove_stale(edit signs)
  attribute(log.views.sorted(), signs, 30m)
    .map(held => match held.holder {
      :known(reason, evidence) => "{evidence.account} {reason.name}"
      :unknown(doubt) => "{doubt.name}"
    })
    .join(", ")
}

test "browsing is joined to a later sign-in in the same sitting" {
  expect holders("0/ 29/ 58+ann 59/") == "ann before_sign_in, ann before_sign_in, ann signed_in"
  expect holders("0/ 1/") == "no_sign_in, no_sign_in"
}

test "a sign-in takes the cookie over, from its own instant" {
  expect holders("0+ann 1/ 2+bob 2/") == "ann signed_in, bob signed_in"
  expect holders("0+ann 1/ 2+bob 2-ann 2/") == "ann signed_in, bob signed_in"
}

test "after a long pause, browsing goes to whoever signs in next" {
  expect holders("0+ann 1/ 31/ 32+bob") == "ann signed_in, bob before_sign_in"
}

test "a sign-out shows who was there, even if the log began after the sign-in" {
  expect holders("0/ 1-ann 2+bob") == "ann before_sign_out"
  expect holders("0+ann 60/ 61-ann 61+bob") == "ann before_sign_out"
}

test "browsing between two people's turns is neither's" {
  expect holders("0+ann 1-ann 2/ 3+bob") == "contested"
  expect holders("0+ann 1-ann 2/ 3+ann") == "ann before_sign_in"
  expect holders("0+ann 1/ 2-bob") == "contested"
}

test "a tie between two accounts settles nothing, but a duplicate line isn't a tie" {
  expect holders("0/ 1+ann 1+bob 2/ 3+bob 4/") == "contested, contested, bob signed_in"
  expect holders("0-ann 0-bob 1/ 2+bob") == "contested"
  expect holders("0/ 1+ann 1+ann 2/") == "ann before_sign_in, ann signed_in"
}

test "a sign-in on another cookie counts for nothing" {
  [held] =
    attribute(on_cookie("a", "1/").views, on_cookie("b", "0+ann").signs, 30m) else panic("one view")
  expect held.holder == :unknown(:no_sign_in)
}

test "a cookie's only account gets its other sittings" {
  expect holders("0/ 100+ann 200/") == "ann only_account, ann still_signed_in"
}

test "nothing is joined across a long pause on a cookie that two accounts use" {
  expect holders("0/ 100+ann 200/ 300+bob 400/") == "shared_cookie, shared_cookie, shared_cookie"
  expect holders("0-bob 100+ann 200/") == "shared_cookie"
}

test "a sign-out ends the account's hold, until a sitting in which it signs in again" {
  expect holders("0+ann 1-ann 1/ 1:06/ 100/ 200/ 201+ann")
    == "ann after_sign_out, signed_out, signed_out, ann before_sign_in"
}

test "a sign-out's landing page comes before every other reason" {
  next = each("", "2+ann", "2-ann", "2+bob", "2-bob", "2+ann 2+bob", "1:06+bob")
  expect holders("1-ann 1:05/ {next}") == "ann after_sign_out"
}

test "only the cookie's last sign has a landing page" {
  expect holders("0-ann 0:01-bob 0:02/") == "bob after_sign_out"
  expect holders("0-ann 0:01+bob 0:02/") == "bob signed_in"
  expect holders("0-ann 0+bob 0/") == "bob signed_in"
  expect holders("0-ann 0-ann 0:01/ 1-ann 1:01/") == "ann after_sign_out, signed_out"
  expect holders("0-ann 0:01/ 0:30+ann 1-ann 1:01/") == "ann after_sign_out, ann after_sign_out"
}

test "a landing page is within 5 seconds to the microsecond, and in the sign-out's sitting" {
  (delay, pause, is_joined): (Duration, Pause, Bool) =
    each((5s, 30m, true), (5s + 1us, 30m, false), (2s - 1us, 2s, true), (2s, 2s, false))
  signs = on_cookie("c", "0-ann").signs
  view = View { cookie: "c", time: signs[0].time + delay, page: "/" }
  held = attribute([view], signs, pause)[0]
  expect (held.visitor() == :account("ann")) == is_joined
}

test "a second account's sign-out contests a view, however the two names sort" {
  expect holders("0+ann 1/ 2-ann 2-bob") == "contested"
  expect holders("0+bob 1/ 2-ann 2-bob") == "contested"
}

test "a sign-in outlasts someone else's sign-out" {
  expect holders("0+cy 1+bob 2-ann 3/") == "bob signed_in"
  expect holders("0+cy 1+bob 2-ann 3/ 4+ann") == "bob signed_in"
  expect holders("0+cy 1+bob 2-ann 3/ 4-ann") == "bob signed_in"
  expect holders("0+cy 1+bob 2-ann 3/ 4-di") == "contested"
}

test "a late sign-out contests nothing, is no evidence and keeps no sitting going" {
  expect holders("0+ann 1+bob 2-ann 3/") == "bob signed_in"
  expect holders("0+ann 1+bob 2-ann 3/ 4+ann") == "bob signed_in"
  expect holders("0+ann 1+bob 2-ann 3/ 4-ann") == "bob signed_in"
  expect holders("0+ann 1+bob 2/ 3-ann 3-bob 3:01/") == "bob signed_in, bob after_sign_out"
  expect holders("0+ann 1+bob 60/ 61-ann 61:01/") == "shared_cookie, shared_cookie"
  expect holders("0+ann 1+bob 20-ann 40/") == "shared_cookie"
}

test "someone else's sign-out changes nothing about how a sign-in ends" {
  expect holders("0+bob 1-ann 2/ 3-bob 4/") == "bob signed_in, signed_out"
  expect holders("0+bob 1-ann 2/ 3+cy 4/") == "bob signed_in, cy signed_in"
  expect holders("0+bob 1-ann 31/") == "shared_cookie"
}

test "tied sign-ins contest views until both accounts have signed out" {
  (first, second) = each(("ann", "bob"), ("bob", "ann"))
  expect holders("0+ann 0+bob 1-{first} 2/ 3-{second} 4/") == "contested, signed_out"
  expect holders("0+ann 0+bob 1-{first} 2/ 3+{first} 4/") == "contested, {first} signed_in"
}
