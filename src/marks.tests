import ./events { Events }
import ./samples { combined, on_cookie }
import ./stitch { Rules, stitch }

// Gives each view's page, after | if it begins a cookie visit. A session is in parentheses, and a
// robot's view has a star.
fn outline(logs: [Events]) -> Text {
  report = stitch(combined(logs), Rules { pause: 30m, robot_run: 3 })
  var words = List<Text>()
  for marked in mark(report, 30m) {
    var word: Text = marked.view.page
    if marked.entry_of is not none { word = "({word}" }
    if marked.is_exit { word += ")" }
    if marked.is_robot { word += "*" }
    words.push(if marked.begins_cookie_visit { "|{word}" } else { word })
  }

  words.join(" ")
}

test "a cookie visit ends at a gap of exactly the pause" {
  expect outline([on_cookie("c", "0/a 29:59/b")]) == "|(/a /b)"
  expect outline([on_cookie("c", "0/a 30/b")]) == "|(/a) |(/b)"
}

test "signs neither cut a cookie visit nor keep one going" {
  expect outline([on_cookie("c", "0+ann 1/a 2+bob 3/b 20+bob 40/c")]) == "|(/a) (/b) |(/c)"
}

test "one session on two cookies is two cookie visits" {
  expect outline([on_cookie("c", "0+ann 1/a 5/c"), on_cookie("d", "2+ann 3/b")]) == "|(/a /c) |/b"
}

test "a robot's views begin a cookie visit, and keep one going" {
  expect outline([on_cookie("c", "0/r 1/r 2/r 7/a")]) == "|/r* /r* /r* (/a)"
  expect outline([on_cookie("c", "0/a 1/r 21/r 41/r 42/b")]) == "|(/a) /r* /r* /r* (/b)"
}

test "at one instant, the first page and the first copy begin a visit" {
  expect outline([on_cookie("c", "0/b 0/a 0/b 0/a")]) == "|(/a /a /b /b)"
  expect outline([on_cookie("c", "0/r 0/r 1/r 2/r")]) == "|/r* /r* /r* /r*"
}
