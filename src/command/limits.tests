// Some of the cases that README.md gives under Limits, where the rules have to guess.
import server/scenarios { CommandResult, run_command, write_file }
import ../main { with_tool }
import ../samples { json_lines, on_cookie, polling }

test "a page that refreshes itself can split a visit" with scenarios {
  input = json_lines([
    on_cookie("pc", "0+ann 0:07/news 47/paid"),
    on_cookie("pc", polling("/live", 10, first_minute: 1, minutes_apart: 5)),
  ])
  expected = """
    Session 1: account ann
      2027-01-04T09:00:07Z for 0s, 1 page view
      entry /news
      exit  /news
      1 page view on pc: signed in since 2027-01-04T09:00:00Z

    Session 2: account ann
      2027-01-04T09:47:00Z for 0s, 1 page view
      entry /paid
      exit  /paid
      1 page view on pc: the cookie's only account, not signed out since 2027-01-04T09:00:00Z

    Robot 1: cookie pc
      2027-01-04T09:01:00Z for 45m0s, 10 page views

    2 page views in 2 sessions, and 10 page views by robots

    """
  with_tool(() => expect run_command("", input: input) == CommandResult { stdout: expected })
}

test "signing in and out at once stays signed in, and ann@x isn't Ann@x" with scenarios {
  input = json_lines([
    on_cookie("pc", "0+bob 0-bob 1/guest"),
    on_cookie("tab", "0+ann@x 60/x 120+Ann@x"),
    on_cookie("tv", "2+cy 3/a 4-cy 200/b 201-cy"),
  ])
  expected = """
    Session 1: account bob
      2027-01-04T09:01:00Z for 0s, 1 page view
      entry /guest
      exit  /guest
      1 page view on pc: signed in since 2027-01-04T09:00:00Z

    Session 2: account cy
      2027-01-04T09:03:00Z for 0s, 1 page view
      entry /a
      exit  /a
      1 page view on tv: signed in since 2027-01-04T09:02:00Z

    Session 3: anonymous
      2027-01-04T10:00:00Z for 0s, 1 page view
      entry /x
      exit  /x
      1 page view on tab: several accounts use the cookie, and none was seen in this sitting

    Session 4: anonymous
      2027-01-04T12:20:00Z for 0s, 1 page view
      entry /b
      exit  /b
      1 page view on tv: after a sign-out

    4 page views in 4 sessions, and 0 page views by robots

    """
  with_tool(() => expect run_command("", input: input) == CommandResult { stdout: expected })
}

test "a file that's named twice counts twice, and a redirect can take the entry" with scenarios {
  day = json_lines([on_cookie("pc", "0/shoes?ad=1 0/consent 1+ann")])
  expected = """
    Session 1: account ann
      2027-01-04T09:00:00Z for 0s, 4 page views
      entry /consent
      exit  /shoes?ad=1
      4 page views on pc: same sitting as the later sign-in at 2027-01-04T09:01:00Z

    4 page views in 1 session, and 0 page views by robots

    """
  with_tool(() => {
    write_file("day.jsonl", day)
    expect run_command("day.jsonl day.jsonl") == CommandResult { stdout: expected }
  })
}
