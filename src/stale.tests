import ./samples { combined, on_cookie }

fn late_in(signs: [Sign]) -> List<Sign> { find_late(signs.sorted()).keys() }

test "a sign-out is late once another account has signed in after its own" {
  (story, late) = each(
    ("0+ann 1+bob 2-ann", "2-ann"),
    ("0+ann 1+bob 2-bob 9000-ann 9001-ann", "9000-ann 9001-ann"),
    ("0+ann 1-ann 2+bob 3-ann", "3-ann"),
    ("0+ann 1+bob 2-ann 2+ann 3-ann 3-bob", "2-ann 3-bob"),
    ("0+ann 1+bob 1+cy 2-ann 2-bob 2-cy", "2-ann"),
  )
  expect late_in(on_cookie("c", story).signs) == on_cookie("c", late).signs
}

test "no other sign-out is late" {
  story = each(
    "0+bob 1-ann",
    "0+bob 1-ann 2+ann",
    "0+ann 0+bob 1-ann 1-bob",
    "0+ann 1+bob 1-ann",
    "0+ann 1+bob 2+ann 3-ann",
    "0+ann 1+ann 2-ann",
    "0+ann 1-bob 2-ann",
  )
  expect late_in(on_cookie("c", story).signs).is_empty()
}

test "a sign-in on another cookie makes no sign-out late" {
  (first, second) =
    each(("0+ann", "1+bob 2-ann"), ("0+ann 2-ann", "1+bob"), ("1+bob", "0+ann 2-ann"))
  expect late_in(combined([on_cookie("a", first), on_cookie("b", second)]).signs).is_empty()
}

fn repeats_in(signs: [Sign]) -> List<Sign> { find_repeats(signs.sorted()).keys() }

test "a sign-out is a repeat if its account had signed out before its instant, and not back in" {
  (story, repeated) = each(
    ("0+ann 1-ann 2-ann 9000-ann", "2-ann 9000-ann"),
    ("0-ann 1+bob 2-bob 3-ann 3-bob", "3-ann 3-bob"),
    ("0+ann 1+bob 2-ann 3-ann", "3-ann"),
    ("0-ann 1-ann 1+ann 2-ann", "1-ann"),
    ("0-ann 0-ann", ""),
    ("0-ann 0+ann 1-ann", ""),
    ("0-ann 1+ann 2-ann", ""),
    ("0-bob 1-ann", ""),
  )
  expect repeats_in(on_cookie("c", story).signs) == on_cookie("c", repeated).signs
}

test "what an account does on another cookie neither makes a repeat nor prevents one" {
  log = combined([on_cookie("a", "0-ann 3-ann"), on_cookie("b", "1-ann 2+ann")])
  expect repeats_in(log.signs) == on_cookie("a", "3-ann").signs
}
