import ./samples { combined, on_cookie }

// Gives each session's account, or ? if it has none, and its pages.
fn outline(logs: [Events]) -> List<Text> {
  stitch(combined(logs), Rules { pause: 30m, robot_run: 10 }).sessions.map(session => {
    name: Text = if session.visitor() is :account(account) { account } else { "?" }
    "{name} {session.views.map(held => held.view.page).join(" ")}"
  })
}

test "one person's devices share a session, and one bridges the other's pause" {
  laptop = on_cookie("laptop", "0/a 1+ann 40/c 41+ann")
  phone = on_cookie("phone", "20/b 21+ann")
  expect outline([laptop, phone]) == ["ann /a /b /c"]
}

test "two people who take turns at one computer have a session each" {
  expect outline([on_cookie("c", "0/a 1+ann 2/b 3+bob 4/c 5+ann 6/d")])
    == ["ann /a /b /d", "bob /c"]
}

test "strangers on either side of someone's turn are kept apart" {
  story = "0-ann 1/a 2/b 3+bob 4/c 5-bob 6/d"
  expect outline([on_cookie("c", story)]) == ["? /a /b", "bob /c", "? /d"]
}

test "an account isn't confused with a cookie of the same name" {
  expect outline([on_cookie("ann", "0/a"), on_cookie("c", "1+ann 2/b")]) == ["? /a", "ann /b"]
}

test "a page that refreshes itself doesn't keep a sitting alive" {
  refreshes = List.filled_by(10, at => "{10 + 10 * at}/live").join(" ")
  log = on_cookie("c", "0+ann 1/a {refreshes} 104/b 105+bob")
  expect outline([log]) == ["ann /a", "bob /b"]
}
