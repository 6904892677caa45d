// What a sign-out does to the visits around it, and what a late or a repeat one doesn't.
import server/scenarios { CommandResult, run_command }
import ../main { with_tool }
import ../samples { json_lines, on_cookie }
import ./printed_tables { printed_table }

test "the page that a sign-out lands on ends that visit, whoever signs in next" with scenarios {
  input = json_lines([on_cookie("pc", "0+ann 1/orders 2-ann 2:01/bye 2:40/login 3+bob 3:01/home")])
  expected = """
    Session 1: account ann
      2027-01-04T09:01:00Z for 1m1s, 2 page views
      entry /orders
      exit  /bye
      1 page view on pc: signed in since 2027-01-04T09:00:00Z
      1 page view on pc: just after the sign-out at 2027-01-04T09:02:00Z

    Session 2: anonymous
      2027-01-04T09:02:40Z for 0s, 1 page view
      entry /login
      exit  /login
      1 page view on pc: two accounts could claim it

    Session 3: account bob
      2027-01-04T09:03:01Z for 0s, 1 page view
      entry /home
      exit  /home
      1 page view on pc: signed in since 2027-01-04T09:03:00Z

    4 page views in 3 sessions, and 0 page views by robots

    """
  with_tool(() => {
    expect run_command("", input: input) == CommandResult { stdout: expected }
  })
}

test "a sign-out keeps the views from its instant to 5 seconds later" with scenarios {
  input = json_lines([on_cookie("pc", "0/orders 1-ann 1/logout 1:05/bye 1:06/news")])
  own = [
    `{"type":"session","account":"ann","start":"2027-01-04T09:00:00Z","duration_seconds":65,`,
    `"entry_page":"/orders","exit_page":"/bye","views":[`,
    `{"time":"2027-01-04T09:00:00Z","cookie":"pc","page":"/orders",`,
    `"reason":"before_sign_out","evidence_time":"2027-01-04T09:01:00Z"},`,
    `{"time":"2027-01-04T09:01:00Z","cookie":"pc","page":"/logout",`,
    `"reason":"after_sign_out","evidence_time":"2027-01-04T09:01:00Z"},`,
    `{"time":"2027-01-04T09:01:05Z","cookie":"pc","page":"/bye",`,
    `"reason":"after_sign_out","evidence_time":"2027-01-04T09:01:00Z"}]}`,
  ].join("")
  anonymous = [
    `{"type":"session","account":null,"start":"2027-01-04T09:01:06Z","duration_seconds":0,`,
    `"entry_page":"/news","exit_page":"/news","views":[`,
    `{"time":"2027-01-04T09:01:06Z","cookie":"pc","page":"/news",`,
    `"reason":"signed_out","evidence_time":null}]}`,
  ].join("")
  with_tool(() => {
    expect run_command("--json", input: input) == CommandResult { stdout: "{own}\n{anonymous}\n" }
  })
}

test "a sign-out keeps no view if someone is signed in, or if it ties" with scenarios {
  input = json_lines([
    on_cookie("pc", "0+bob 0:10/b1 1-cy 1:01/b2"),
    on_cookie("kiosk", "5-di 5-ed 5:01/bye"),
  ])
  expected = """
    Session 1: anonymous
      2027-01-04T09:00:10Z for 0s, 1 page view
      entry /b1
      exit  /b1
      1 page view on pc: two accounts could claim it

    Session 2: account bob
      2027-01-04T09:01:01Z for 0s, 1 page view
      entry /b2
      exit  /b2
      1 page view on pc: signed in since 2027-01-04T09:00:00Z

    Session 3: anonymous
      2027-01-04T09:05:01Z for 0s, 1 page view
      entry /bye
      exit  /bye
      1 page view on kiosk: after a sign-out

    3 page views in 3 sessions, and 0 page views by robots

    """
  with_tool(() => {
    expect run_command("", input: input) == CommandResult { stdout: expected }
  })
}

test "a late sign-out doesn't split the next person's visit" with scenarios {
  input = json_lines([on_cookie("pc", "0+ann 0:01/a 1+bob 1:01/b1 1:40/b2 2-ann 2:01/b3")])
  expected = """
    Session 1: account ann
      2027-01-04T09:00:01Z for 0s, 1 page view
      entry /a
      exit  /a
      1 page view on pc: signed in since 2027-01-04T09:00:00Z

    Session 2: account bob
      2027-01-04T09:01:01Z for 1m0s, 3 page views
      entry /b1
      exit  /b3
      3 page views on pc: signed in since 2027-01-04T09:01:00Z

    4 page views in 2 sessions, and 0 page views by robots

    """
  with_tool(() => expect run_command("", input: input) == CommandResult { stdout: expected })
}

test "a late sign-out claims no landing page, and cuts no anonymous session" with scenarios {
  input = json_lines([on_cookie("pc", "0+ann 1+bob 1:01/b 1:30-bob 2:30/news 3:20-ann 3:21/jobs")])
  expected = """
    Session 1: account bob
      2027-01-04T09:01:01Z for 0s, 1 page view
      entry /b
      exit  /b
      1 page view on pc: signed in since 2027-01-04T09:01:00Z

    Session 2: anonymous
      2027-01-04T09:02:30Z for 51s, 2 page views
      entry /news
      exit  /jobs
      2 page views on pc: after a sign-out

    3 page views in 2 sessions, and 0 page views by robots

    """
  with_tool(() => expect run_command("", input: input) == CommandResult { stdout: expected })
}

test "a second sign-out takes none of a guest's browsing" with scenarios {
  input = json_lines([on_cookie("pc", "0+ann 0:10/orders 0:30-ann 150/news 151-ann 152/jobs")])
  expected = """
    Session 1: account ann
      2027-01-04T09:00:10Z for 0s, 1 page view
      entry /orders
      exit  /orders
      1 page view on pc: signed in since 2027-01-04T09:00:00Z

    Session 2: anonymous
      2027-01-04T11:30:00Z for 2m0s, 2 page views
      entry /news
      exit  /jobs
      2 page views on pc: after a sign-out

    3 page views in 2 sessions, and 0 page views by robots

    """
  with_tool(() => expect run_command("", input: input) == CommandResult { stdout: expected })
}

test "a repeat sign-out has no landing page, even with no sign-in in the log" with scenarios {
  input = json_lines([
    on_cookie("pc", "0+ann 0:10/a 0:30-ann 0:34-ann 0:35/bye 0:36/b"),
    on_cookie("phone", "1:40/c 1:50-ann 1:51/bye 3:20/d 5-ann 5:01/e"),
  ])
  expected = """
    Session 1: account ann
      2027-01-04T09:00:10Z for 1m41s, 4 page views
      entry /a
      exit  /bye
      1 page view on pc: signed in since 2027-01-04T09:00:00Z
      1 page view on pc: just after the sign-out at 2027-01-04T09:00:30Z
      1 page view on phone: same sitting as the later sign-out at 2027-01-04T09:01:50Z
      1 page view on phone: just after the sign-out at 2027-01-04T09:01:50Z

    Session 2: anonymous
      2027-01-04T09:00:36Z for 0s, 1 page view
      entry /b
      exit  /b
      1 page view on pc: after a sign-out

    Session 3: anonymous
      2027-01-04T09:03:20Z for 1m41s, 2 page views
      entry /d
      exit  /e
      2 page views on phone: after a sign-out

    7 page views in 3 sessions, and 0 page views by robots

    """
  with_tool(() => expect run_command("", input: input) == CommandResult { stdout: expected })
}

test "a sign-in at the first sign-out's instant prevents a repeat, but not one at the second's"
    with scenarios {
  input = json_lines([
    on_cookie("pc", "0+ann 1-ann 1+ann 1:10/a 2-ann 2:01/bye 3:20/b"),
    on_cookie("tab", "15+bob 15:30-bob 16:40/c 17:40-bob 17:40+bob 17:50/d"),
  ])
  expected = """
    Session 1: account ann
      2027-01-04T09:01:10Z for 51s, 2 page views
      entry /a
      exit  /bye
      1 page view on pc: signed in since 2027-01-04T09:01:00Z
      1 page view on pc: just after the sign-out at 2027-01-04T09:02:00Z

    Session 2: anonymous
      2027-01-04T09:03:20Z for 0s, 1 page view
      entry /b
      exit  /b
      1 page view on pc: after a sign-out

    Session 3: account bob
      2027-01-04T09:16:40Z for 1m10s, 2 page views
      entry /c
      exit  /d
      1 page view on tab: same sitting as the later sign-in at 2027-01-04T09:17:40Z
      1 page view on tab: signed in since 2027-01-04T09:17:40Z

    5 page views in 3 sessions, and 0 page views by robots

    """
  with_tool(() => expect run_command("", input: input) == CommandResult { stdout: expected })
}

test "a repeat sign-out doesn't take the entry page of the next person's visit" with scenarios {
  input = json_lines([
    on_cookie("pc", "0+ann 0:10/orders 0:30-ann 150/shoes 151-ann 152+bob 152:10/cart 154/paid"),
  ])
  expected = printed_table("page", [
    "/orders 1 1 0 1 0 1 1 0 1 0 0 0",
    "/shoes 1 1 0 0 240 0 1 0 1 0 0 0",
    "/cart 0 0 0 0 - 0 1 0 0 0 0 0",
    "/paid 0 0 0 0 - 1 1 0 0 0 0 0",
    "total 2 2 0 1 120 2 4 0 2 0 0 0",
  ])
  with_tool(() => expect run_command("--by page", input: input) == expected)
}
