fn view(cookie: Str, second: Int, page: Str = "/") -> HeldView {
  seen = View { cookie, time: Moment.from_seconds(second), page }
  HeldView { view: seen, holder: :unknown(:no_sign_in), turn: 0 }
}

fn sizes(views: List<HeldView>) -> List<Int> { cut(views, 30m).map(session => session.views.size) }

test "a gap of exactly the pause ends a session" {
  expect sizes([view("a", 0), view("a", 1799)]) == [2]
  expect sizes([view("a", 0), view("a", 1800)]) == [1, 1]
}

test "a session lasts as long as the views keep coming" {
  expect sizes([view("a", 0), view("a", 1700), view("a", 3400), view("a", 9000)]) == [3, 1]
}

test "someone else's view doesn't bridge a pause" {
  expect sizes([view("a", 0), view("b", 1000), view("a", 2000)]) == [1, 1, 1]
}

test "entry, exit and duration go by time, and a tie goes by page" {
  [session] = cut([view("a", 70, "/c"), view("a", 10, "/b"), view("a", 10, "/a")], 30m)
    else panic("one session")
  expect (session.entry().page, session.exit().page, session.duration()) == ("/a", "/c", 1m)
}
