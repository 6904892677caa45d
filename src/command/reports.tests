// The report of sessions and robots, as text and as JSON.
import server/scenarios { CommandResult, run_command }
import ../holders { Doubt, JoinReason }
import ../main { with_tool }
import ../samples { json_lines, morning, on_cookie, one_view, polling }

// Each story has one view, at minute 60.
table Example     | story: Str          | visitor: Str  | wording: Str {
  after_sign_out  | "59:59-ann 60/"     | "account ann" | "just after the sign-out at 2027-01-04T09:59:59Z"
  signed_in       | "59+ann 60/"        | "account ann" | "signed in since 2027-01-04T09:59:00Z"
  before_sign_in  | "60/ 61+ann"        | "account ann" | "same sitting as the later sign-in at 2027-01-04T10:01:00Z"
  before_sign_out | "60/ 62-ann"        | "account ann" | "same sitting as the later sign-out at 2027-01-04T10:02:00Z"
  still_signed_in | "1+ann 60/"         | "account ann" | "the cookie's only account, not signed out since 2027-01-04T09:01:00Z"
  only_account    | "60/ 120+ann"       | "account ann" | "the cookie's only account, first seen at 2027-01-04T11:00:00Z"
  no_sign_in      | "60/"               | "anonymous"   | "nobody signed in"
  contested       | "59-ann 60/ 61+bob" | "anonymous"   | "two accounts could claim it"
  shared_cookie   | "0+ann 60/ 120+bob" | "anonymous"   | "several accounts use the cookie, and none was seen in this sitting"
  signed_out      | "59-ann 60/"        | "anonymous"   | "after a sign-out"
}

expect Example.all.map(example => example.name)
  == JoinReason.all.map(reason => reason.name) + Doubt.all.map(doubt => doubt.name)

test "each reason has its wording in the text, and its name in the JSON" with scenarios {
  example = each(Example.all)
  input = json_lines([on_cookie("c", example.story)])
  expected = """
    Session 1: {example.visitor}
      2027-01-04T10:00:00Z for 0s, 1 page view
      entry /
      exit  /
      1 page view on c: {example.wording}

    1 page view in 1 session, and 0 page views by robots

    """
  with_tool(() => {
    expect run_command("", input: input) == CommandResult { stdout: expected }
    expect run_command("--json", input: input).stdout.contains("\"reason\":\"{example.name}\"")
  })
}

test "views with one reason share a line, unless they rest on different sign-ins" with scenarios {
  with_tool(() => {
    expect run_command("", input: json_lines([on_cookie("c", "0+ann 1/ 1/ 2+ann 3/")])).stdout
      .contains("""
        exit  /
          2 page views on c: signed in since 2027-01-04T09:00:00Z
          1 page view on c: signed in since 2027-01-04T09:02:00Z

        """)
  })
}

test "a sitting with no sign-in goes to the cookie's account only if it has just one"
    with scenarios {
  input = json_lines([
    on_cookie("home", "0/a 100+ann 200/b"),
    on_cookie("family", "1+bob 101/c 201+cy"),
    on_cookie("kiosk", "102/d"),
  ])
  expected = """
    Session 1: account ann
      2027-01-04T09:00:00Z for 0s, 1 page view
      entry /a
      exit  /a
      1 page view on home: the cookie's only account, first seen at 2027-01-04T10:40:00Z

    Session 2: anonymous
      2027-01-04T10:41:00Z for 0s, 1 page view
      entry /c
      exit  /c
      1 page view on family: several accounts use the cookie, and none was seen in this sitting

    Session 3: anonymous
      2027-01-04T10:42:00Z for 0s, 1 page view
      entry /d
      exit  /d
      1 page view on kiosk: nobody signed in

    Session 4: account ann
      2027-01-04T12:20:00Z for 0s, 1 page view
      entry /b
      exit  /b
      1 page view on home: the cookie's only account, not signed out since 2027-01-04T10:40:00Z

    4 page views in 4 sessions, and 0 page views by robots

    """
  with_tool(() => expect run_command("", input: input) == CommandResult { stdout: expected })
}

test "a session crosses devices, and only its views keep it going" with scenarios {
  input =
    json_lines([on_cookie("laptop", "0/a 0+ann"), on_cookie("phone", "29+ann 29:59/b 59:59/c")])
  expected = """
    Session 1: account ann
      2027-01-04T09:00:00Z for 29m59s, 2 page views
      entry /a
      exit  /b
      1 page view on laptop: signed in since 2027-01-04T09:00:00Z
      1 page view on phone: signed in since 2027-01-04T09:29:00Z

    Session 2: account ann
      2027-01-04T09:59:59Z for 0s, 1 page view
      entry /c
      exit  /c
      1 page view on phone: the cookie's only account, not signed out since 2027-01-04T09:29:00Z

    3 page views in 2 sessions, and 0 page views by robots

    """
  with_tool(() => expect run_command("", input: input) == CommandResult { stdout: expected })
}

test "--pause sets the gap that ends a session" with scenarios {
  with_tool(() => {
    expect run_command("laptop --pause 2m").stdout.contains("\n2 page views in 2 sessions,")
    expect run_command("laptop --pause 0s").exit_code == 2
  })
}

test "a long pause is 30 minutes by default, to the microsecond" with scenarios {
  (second_time, sessions) = each(("09:29:59.999999", "1 session"), ("09:30:00", "2 sessions"))
  input = json_lines([one_view(morning, "c"), one_view("2027-01-04T{second_time}Z", "c")])
  with_tool(() => {
    expect run_command("", input: input).stdout.contains("\n2 page views in {sessions},")
  })
}

test "an empty or blank log has no sessions" with scenarios {
  input = each("", "\n \t\r\n")
  with_tool(() => {
    expect run_command("", input: input)
      == CommandResult { stdout: "0 page views in 0 sessions, and 0 page views by robots\n" }
  })
}

test "a page's name can't control the terminal" with scenarios {
  line = `{"type":"view","time":"2027-01-04T09:00:00.25Z","cookie":"c\n","page":"/\u001b[2J"}`
  with_tool(() => {
    expect run_command("", input: line).stdout.starts_with("""
      Session 1: anonymous
        2027-01-04T09:00:00.25Z for 0s, 1 page view
        entry /\u{fffd}[2J
        exit  /\u{fffd}[2J
        1 page view on c\u{fffd}: nobody signed in
      """)
  })
}

test "an account or a robot can't control the terminal, and --json keeps its name" with scenarios {
  input = json_lines([
    on_cookie("laptop", "0/ 1+a\u{1b}nn 2/cart"),
    on_cookie("b\rot", polling("/up", 10)),
  ])
  with_tool(() => {
    text = run_command("", input: input).stdout
    expect text.starts_with("Session 1: account a\u{fffd}nn\n")
    expect text.contains("\nRobot 1: cookie b\u{fffd}ot\n")

    lines = run_command("--json", input: input).stdout
    expect lines.contains(`"account":"a\u001bnn"`) and lines.contains(`"cookie":"b\rot"`)
  })
}

test "ten regular views are a robot's, unless --robot-run says otherwise" with scenarios {
  nine = json_lines([on_cookie("bot", polling("/up", 9))])
  ten = json_lines([on_cookie("bot", polling("/up", 10))])
  with_tool(() => {
    expect run_command("", input: ten).stdout == """
      Robot 1: cookie bot
        2027-01-04T09:00:00Z for 9m0s, 10 page views

      0 page views in 0 sessions, and 10 page views by robots

      """
    expect run_command("", input: nine).stdout.starts_with("Session 1")
    expect run_command("--robot-run 9", input: nine).stdout.starts_with("Robot 1")
    expect run_command("--robot-run 2").exit_code == 2
  })
}

test "the summary adds up all of the robots" with scenarios {
  input =
    json_lines([on_cookie("bot", polling("/up", 10)), on_cookie("spider", polling("/up", 12))])
  with_tool(() => {
    expect run_command("", input: input).stdout
      .ends_with("\n0 page views in 0 sessions, and 22 page views by robots\n")
  })
}

test "--json gives a session's views, each with its reason" with scenarios {
  expected = [
    `{"type":"session","account":"ann","start":"2027-01-04T09:00:00Z","duration_seconds":120,`,
    `"entry_page":"/","exit_page":"/cart","views":[`,
    `{"time":"2027-01-04T09:00:00Z","cookie":"laptop","page":"/",`,
    `"reason":"before_sign_in","evidence_time":"2027-01-04T09:01:00Z"},`,
    `{"time":"2027-01-04T09:02:00Z","cookie":"laptop","page":"/cart",`,
    `"reason":"signed_in","evidence_time":"2027-01-04T09:01:00Z"}]}`,
  ].join("")
  with_tool(() => {
    expect run_command("laptop --json") == CommandResult { stdout: "{expected}\n" }
  })
}

test "--json gives anonymous sessions and robots" with scenarios {
  input = json_lines([on_cookie("bot", polling("/up", 3)), one_view("2027-01-04T10:00:00.5Z", "c")])
  session = [
    `{"type":"session","account":null,"start":"2027-01-04T10:00:00.5Z","duration_seconds":0,`,
    `"entry_page":"/","exit_page":"/","views":[{"time":"2027-01-04T10:00:00.5Z","cookie":"c",`,
    `"page":"/","reason":"no_sign_in","evidence_time":null}]}`,
  ].join("")
  robot = [
    `{"type":"robot","cookie":"bot","start":"2027-01-04T09:00:00Z","duration_seconds":120,`,
    `"views":[{"time":"2027-01-04T09:00:00Z","page":"/up"},`,
    `{"time":"2027-01-04T09:01:00Z","page":"/up"},{"time":"2027-01-04T09:02:00Z","page":"/up"}]}`,
  ].join("")
  with_tool(() => {
    expect run_command("--json --robot-run 3", input: input)
      == CommandResult { stdout: "{session}\n{robot}\n" }
  })
}

test "a robot's gaps may differ by a tenth of the shortest, up to 5 seconds" with scenarios {
  input = json_lines([
    on_cookie("a", "0/up 0:10/up 0:21/up"),
    on_cookie("b", "0/up 0:10/up 0:22/up"),
    on_cookie("c", "0/up 10/up 20:05/up"),
    on_cookie("d", "0/up 10/up 20:06/up"),
  ])
  lines = [
    [
      `{"type":"session","account":null,"start":"2027-01-04T09:00:00Z","duration_seconds":22,`,
      `"entry_page":"/up","exit_page":"/up","views":[`,
      `{"time":"2027-01-04T09:00:00Z","cookie":"b","page":"/up",`,
      `"reason":"no_sign_in","evidence_time":null},`,
      `{"time":"2027-01-04T09:00:10Z","cookie":"b","page":"/up",`,
      `"reason":"no_sign_in","evidence_time":null},`,
      `{"time":"2027-01-04T09:00:22Z","cookie":"b","page":"/up",`,
      `"reason":"no_sign_in","evidence_time":null}]}`,
    ].join(""),
    [
      `{"type":"session","account":null,"start":"2027-01-04T09:00:00Z","duration_seconds":1206,`,
      `"entry_page":"/up","exit_page":"/up","views":[`,
      `{"time":"2027-01-04T09:00:00Z","cookie":"d","page":"/up",`,
      `"reason":"no_sign_in","evidence_time":null},`,
      `{"time":"2027-01-04T09:10:00Z","cookie":"d","page":"/up",`,
      `"reason":"no_sign_in","evidence_time":null},`,
      `{"time":"2027-01-04T09:20:06Z","cookie":"d","page":"/up",`,
      `"reason":"no_sign_in","evidence_time":null}]}`,
    ].join(""),
    [
      `{"type":"robot","cookie":"a","start":"2027-01-04T09:00:00Z","duration_seconds":21,`,
      `"views":[`,
      `{"time":"2027-01-04T09:00:00Z","page":"/up"},`,
      `{"time":"2027-01-04T09:00:10Z","page":"/up"},`,
      `{"time":"2027-01-04T09:00:21Z","page":"/up"}]}`,
    ].join(""),
    [
      `{"type":"robot","cookie":"c","start":"2027-01-04T09:00:00Z","duration_seconds":1205,`,
      `"views":[`,
      `{"time":"2027-01-04T09:00:00Z","page":"/up"},`,
      `{"time":"2027-01-04T09:10:00Z","page":"/up"},`,
      `{"time":"2027-01-04T09:20:05Z","page":"/up"}]}`,
    ].join(""),
  ]
  with_tool(() => {
    expect run_command("--json --robot-run 3", input: input)
      == CommandResult { stdout: "{lines.join("\n")}\n" }
  })
}
