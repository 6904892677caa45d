// These tests run the real main on a simulated machine.
import json { Json }
import random
import time { Timestamp }
import server/scenarios { CommandResult, run_command }
import ./holders { Doubt, JoinReason }
import ./events { Events, View }
import ./model { Outcome, Placed, expected_outcome }
import ./samples {
  json_lines, moment, morning, on_cookie, one_view, polling, random_log_of_addresses, random_log,
}
import ./table_model { expected_merged_rows, expected_rows }

const laptop = """
  \{"type":"view","time":"2027-01-04T09:00:00Z","cookie":"laptop","page":"/"}
  \{"type":"sign_in","time":"2027-01-04T09:01:00Z","cookie":"laptop","account":"ann"}
  \{"type":"view","time":"2027-01-04T09:02:00Z","cookie":"laptop","page":"/cart"}
  """

const phone = """
  \{"type":"sign_in","time":"2027-01-04T09:10:00Z","cookie":"phone","account":"ann"}
  \{"type":"view","time":"2027-01-04T09:12:30Z","cookie":"phone","page":"/paid"}
  """

const report = """
  Session 1: account ann
    2027-01-04T09:00:00Z for 12m30s, 3 page views
    entry /
    exit  /paid
    1 page view on laptop: same sitting as the later sign-in at 2027-01-04T09:01:00Z
    1 page view on laptop: signed in since 2027-01-04T09:01:00Z
    1 page view on phone: signed in since 2027-01-04T09:10:00Z

  3 page views in 1 session, and 0 page views by robots

  """

fn with_tool(scene: fn()) {
  files = [("laptop", laptop), ("phone", phone), ("bad", "\n\{\"type\":\"view\"}\n")]
  scenarios.run(main, autostart: false, files: files.map(x => (x.0, x.1.bytes)), scene)
}

test "several files are read as one log, and so is standard input" with scenarios {
  with_tool(() => {
    expected = CommandResult { stdout: report }
    expect run_command("laptop phone") == expected
    expect run_command("", input: "{phone}\r\n\r\n{laptop}\n") == expected
  })
}

test "an invalid line stops the run, and is named" with scenarios {
  with_tool(() => {
    expect run_command("laptop bad")
      == CommandResult { exit_code: 1, stderr: "visits: bad, line 2: \"cookie\": is needed\n" }
  })
}

test "an invalid line on standard input is named too" with scenarios {
  with_tool(() => {
    message = "visits: standard input, line 3: \"cookie\": is needed\n"
    expect run_command("", input: "{phone}\n\{\"type\":\"view\"}")
      == CommandResult { exit_code: 1, stderr: message }
  })
}

test "a stand-in for a cookie or an account stops the run" with scenarios {
  (lines, place) = each(
    (
      [
        `{"type":"view","time":"2027-01-04T09:00:00Z","cookie":"-1","page":"/"}`,
        `{"type":"view","time":"2027-01-04T09:00:05Z","cookie":"-","page":"/jobs"}`,
        `{"type":"sign_in","time":"2027-01-04T09:01:00Z","cookie":"-","account":"ann"}`,
      ],
      `line 2: "cookie"`,
    ),
    (
      [
        `{"type":"view","time":"2027-01-04T09:00:00Z","cookie":"pc","page":"/"}`,
        `{"type":"sign_in","time":"2027-01-04T09:00:30Z","cookie":"pc","account":"ann lee"}`,
        `{"type":"sign_in","time":"2027-01-04T09:01:00Z","cookie":"pc","account":" \t"}`,
      ],
      `line 3: "account"`,
    ),
  )
  message = "visits: standard input, {place}: can't be \"-\", or only spaces and tabs\n"
  with_tool(() => {
    expect run_command("", input: lines.join("\n"))
      == CommandResult { exit_code: 1, stderr: message }
  })
}

test "a numeric time is refused, with the form that's needed" with scenarios {
  line = `{"type":"view","time":1799053200,"cookie":"pc","page":"/"}`
  message = "visits: standard input, line 1: \"time\": must be a string in RFC 3339 form, such as 2026-01-02T03:04:05Z\n"
  with_tool(() => {
    expect run_command("", input: line) == CommandResult { exit_code: 1, stderr: message }
  })
}

test "a line with two types is refused, and the field is named" with scenarios {
  line = `{"type":"view","time":"2027-01-04T09:01:00Z","cookie":"pc","page":"/a","NAME":"view"}`
  input = "{json_lines([on_cookie("pc", "0/")])}\n{line.replace("NAME", each("type", `t\u0079pe`))}"
  message = "visits: standard input, line 2: \"type\": appears twice\n"
  with_tool(() => {
    expect run_command("", input: input) == CommandResult { exit_code: 1, stderr: message }
  })
}

test "the message names whichever field is repeated, missing or of the wrong type" with scenarios {
  (kind, last) = each(("view", "page"), ("sign_in", "account"), ("sign_out", "account"))
  fields = [("type", kind), ("time", "2027-01-04T09:00:00Z"), ("cookie", "pc"), (last, "x")]
  members = fields.map(((name, value)) => "\"{name}\":\"{value}\"")
  with_tool(
    () => for at, (name, _) in fields {
      start = "visits: standard input, line 1: \"{name}\": "
      for place in 0..=members.size {
        twice = members[..place] + [members[at]] + members[place..]
        expect run_command("", input: "\{{twice.join(",")}}")
          == CommandResult { exit_code: 1, stderr: "{start}appears twice\n" }
      }

      others = members.filter(member => member != members[at]).join(",")
      for wrong in ["", `,"NAME":null`, `,"NAME":1`, `,"NAME":{"a":1,"a":2}`] {
        result = run_command("", input: "\{{others}{wrong.replace("NAME", name)}}")
        expect result.exit_code == 1 and result.stderr.starts_with(start)
      }
    }
  )
}

// The text as Latin-1 has it, with a single byte for each character.
fn latin1(text: Str) -> List<u8> { text.char_list().map(char => u8(Int(char))) }

test "a byte that isn't UTF-8 is ignored with its field, and is U+FFFD in a page" with scenarios {
  input = latin1(
    `{"type":"view","time":"2027-01-04T09:00:00Z","cookie":"pc","page":"/café","agent":"café"}`
  )
  options = each("", "--json", "--by page", "--by page --json", "--by page --merge-pages")
  with_tool(() => {
    result = run_command(options, input: input)
    expect result.exit_code == 0 and result.stdout.contains("/caf\u{fffd}")
    expect result == run_command(options, input: json_lines([on_cookie("pc", "0/caf\u{fffd}")]))
  })
}

test "a byte that isn't UTF-8 in a cookie or an account stops the run" with scenarios {
  (name, place) = each(("laptop", `line 1: "cookie"`), ("ann", `line 2: "account"`))
  message = "visits: standard input, {place}: can't be empty or damaged\n"
  with_tool(() => {
    expect run_command("", input: latin1(laptop.replace(name, "rené")))
      == CommandResult { exit_code: 1, stderr: message }
  })
}

test "a file in UTF-16 is refused" with scenarios {
  little = laptop.bytes.flat_map(byte => concat([[byte], [0]]))
  big = laptop.bytes.flat_map(byte => concat([[0], [byte]]))
  input = each(little, big, concat([[0xff, 0xfe], little]), concat([[0xfe, 0xff], big]))
  with_tool(() => {
    result = run_command("", input: input)
    expect result.exit_code == 1 and result.stdout == ""
    expect result.stderr.starts_with("visits: standard input, line 1: must be JSON")
  })
}

test "a missing file stops the run" with scenarios {
  with_tool(() => {
    expect run_command("laptop x")
      == CommandResult { exit_code: 2, stderr: "visits: \"x\": no such file or folder\n" }
  })
}

test "--pause sets the gap that ends a session" with scenarios {
  with_tool(() => {
    expect run_command("laptop --pause 2m").stdout.contains("\n2 page views in 2 sessions,")
    expect run_command("laptop --pause 0s").exit_code == 2
  })
}

test "a long pause is 30 minutes by default, to the microsecond" with scenarios {
  (second_time, sessions) = each(("09:29:59.999999", "1 session"), ("09:30:00", "2 sessions"))
  input = json_lines([one_view(morning, "c"), one_view("2027-01-04T{second_time}Z", "c")])
  with_tool(() => {
    expect run_command("", input: input).stdout.contains("\n2 page views in {sessions},")
  })
}

// Each story has one view, at minute 60.
table Example     | story: Str          | visitor: Str  | wording: Str {
  after_sign_out  | "59:59-ann 60/"     | "account ann" | "just after the sign-out at 2027-01-04T09:59:59Z"
  signed_in       | "59+ann 60/"        | "account ann" | "signed in since 2027-01-04T09:59:00Z"
  before_sign_in  | "60/ 61+ann"        | "account ann" | "same sitting as the later sign-in at 2027-01-04T10:01:00Z"
  before_sign_out | "60/ 62-ann"        | "account ann" | "same sitting as the later sign-out at 2027-01-04T10:02:00Z"
  still_signed_in | "1+ann 60/"         | "account ann" | "the cookie's only account, not signed out since 2027-01-04T09:01:00Z"
  only_account    | "60/ 120+ann"       | "account ann" | "the cookie's only account, first seen at 2027-01-04T11:00:00Z"
  no_sign_in      | "60/"               | "anonymous"   | "nobody signed in"
  contested       | "59-ann 60/ 61+bob" | "anonymous"   | "two accounts could claim it"
  shared_cookie   | "0+ann 60/ 120+bob" | "anonymous"   | "several accounts use the cookie, and none was seen in this sitting"
  signed_out      | "59-ann 60/"        | "anonymous"   | "after a sign-out"
}

expect Example.all.map(example => example.name)
  == JoinReason.all.map(reason => reason.name) + Doubt.all.map(doubt => doubt.name)

test "each reason has its wording in the text, and its name in the JSON" with scenarios {
  example = each(Example.all)
  input = json_lines([on_cookie("c", example.story)])
  expected = """
    Session 1: {example.visitor}
      2027-01-04T10:00:00Z for 0s, 1 page view
      entry /
      exit  /
      1 page view on c: {example.wording}

    1 page view in 1 session, and 0 page views by robots

    """
  with_tool(() => {
    expect run_command("", input: input) == CommandResult { stdout: expected }
    expect run_command("--json", input: input).stdout.contains("\"reason\":\"{example.name}\"")
  })
}

test "views with one reason share a line, unless they rest on different sign-ins" with scenarios {
  with_tool(() => {
    expect run_command("", input: json_lines([on_cookie("c", "0+ann 1/ 1/ 2+ann 3/")])).stdout
      .contains("""
        exit  /
          2 page views on c: signed in since 2027-01-04T09:00:00Z
          1 page view on c: signed in since 2027-01-04T09:02:00Z

        """)
  })
}

test "the page that a sign-out lands on ends that visit, whoever signs in next" with scenarios {
  input = json_lines([on_cookie("pc", "0+ann 1/orders 2-ann 2:01/bye 2:40/login 3+bob 3:01/home")])
  expected = """
    Session 1: account ann
      2027-01-04T09:01:00Z for 1m1s, 2 page views
      entry /orders
      exit  /bye
      1 page view on pc: signed in since 2027-01-04T09:00:00Z
      1 page view on pc: just after the sign-out at 2027-01-04T09:02:00Z

    Session 2: anonymous
      2027-01-04T09:02:40Z for 0s, 1 page view
      entry /login
      exit  /login
      1 page view on pc: two accounts could claim it

    Session 3: account bob
      2027-01-04T09:03:01Z for 0s, 1 page view
      entry /home
      exit  /home
      1 page view on pc: signed in since 2027-01-04T09:03:00Z

    4 page views in 3 sessions, and 0 page views by robots

    """
  with_tool(() => {
    expect run_command("", input: input) == CommandResult { stdout: expected }
  })
}

test "a sign-out keeps the views from its instant to 5 seconds later" with scenarios {
  input = json_lines([on_cookie("pc", "0/orders 1-ann 1/logout 1:05/bye 1:06/news")])
  own = [
    `{"type":"session","account":"ann","start":"2027-01-04T09:00:00Z","duration_seconds":65,`,
    `"entry_page":"/orders","exit_page":"/bye","views":[`,
    `{"time":"2027-01-04T09:00:00Z","cookie":"pc","page":"/orders",`,
    `"reason":"before_sign_out","evidence_time":"2027-01-04T09:01:00Z"},`,
    `{"time":"2027-01-04T09:01:00Z","cookie":"pc","page":"/logout",`,
    `"reason":"after_sign_out","evidence_time":"2027-01-04T09:01:00Z"},`,
    `{"time":"2027-01-04T09:01:05Z","cookie":"pc","page":"/bye",`,
    `"reason":"after_sign_out","evidence_time":"2027-01-04T09:01:00Z"}]}`,
  ].join("")
  anonymous = [
    `{"type":"session","account":null,"start":"2027-01-04T09:01:06Z","duration_seconds":0,`,
    `"entry_page":"/news","exit_page":"/news","views":[`,
    `{"time":"2027-01-04T09:01:06Z","cookie":"pc","page":"/news",`,
    `"reason":"signed_out","evidence_time":null}]}`,
  ].join("")
  with_tool(() => {
    expect run_command("--json", input: input) == CommandResult { stdout: "{own}\n{anonymous}\n" }
  })
}

test "a sign-out keeps no view if someone is signed in, or if it ties" with scenarios {
  input = json_lines([
    on_cookie("pc", "0+bob 0:10/b1 1-cy 1:01/b2"),
    on_cookie("kiosk", "5-di 5-ed 5:01/bye"),
  ])
  expected = """
    Session 1: anonymous
      2027-01-04T09:00:10Z for 0s, 1 page view
      entry /b1
      exit  /b1
      1 page view on pc: two accounts could claim it

    Session 2: account bob
      2027-01-04T09:01:01Z for 0s, 1 page view
      entry /b2
      exit  /b2
      1 page view on pc: signed in since 2027-01-04T09:00:00Z

    Session 3: anonymous
      2027-01-04T09:05:01Z for 0s, 1 page view
      entry /bye
      exit  /bye
      1 page view on kiosk: after a sign-out

    3 page views in 3 sessions, and 0 page views by robots

    """
  with_tool(() => {
    expect run_command("", input: input) == CommandResult { stdout: expected }
  })
}

test "a late sign-out doesn't split the next person's visit" with scenarios {
  input = json_lines([on_cookie("pc", "0+ann 0:01/a 1+bob 1:01/b1 1:40/b2 2-ann 2:01/b3")])
  expected = """
    Session 1: account ann
      2027-01-04T09:00:01Z for 0s, 1 page view
      entry /a
      exit  /a
      1 page view on pc: signed in since 2027-01-04T09:00:00Z

    Session 2: account bob
      2027-01-04T09:01:01Z for 1m0s, 3 page views
      entry /b1
      exit  /b3
      3 page views on pc: signed in since 2027-01-04T09:01:00Z

    4 page views in 2 sessions, and 0 page views by robots

    """
  with_tool(() => expect run_command("", input: input) == CommandResult { stdout: expected })
}

test "a late sign-out claims no landing page, and cuts no anonymous session" with scenarios {
  input = json_lines([on_cookie("pc", "0+ann 1+bob 1:01/b 1:30-bob 2:30/news 3:20-ann 3:21/jobs")])
  expected = """
    Session 1: account bob
      2027-01-04T09:01:01Z for 0s, 1 page view
      entry /b
      exit  /b
      1 page view on pc: signed in since 2027-01-04T09:01:00Z

    Session 2: anonymous
      2027-01-04T09:02:30Z for 51s, 2 page views
      entry /news
      exit  /jobs
      2 page views on pc: after a sign-out

    3 page views in 2 sessions, and 0 page views by robots

    """
  with_tool(() => expect run_command("", input: input) == CommandResult { stdout: expected })
}

test "a second sign-out takes none of a guest's browsing" with scenarios {
  input = json_lines([on_cookie("pc", "0+ann 0:10/orders 0:30-ann 150/news 151-ann 152/jobs")])
  expected = """
    Session 1: account ann
      2027-01-04T09:00:10Z for 0s, 1 page view
      entry /orders
      exit  /orders
      1 page view on pc: signed in since 2027-01-04T09:00:00Z

    Session 2: anonymous
      2027-01-04T11:30:00Z for 2m0s, 2 page views
      entry /news
      exit  /jobs
      2 page views on pc: after a sign-out

    3 page views in 2 sessions, and 0 page views by robots

    """
  with_tool(() => expect run_command("", input: input) == CommandResult { stdout: expected })
}

test "a repeat sign-out has no landing page, even with no sign-in in the log" with scenarios {
  input = json_lines([
    on_cookie("pc", "0+ann 0:10/a 0:30-ann 0:34-ann 0:35/bye 0:36/b"),
    on_cookie("phone", "1:40/c 1:50-ann 1:51/bye 3:20/d 5-ann 5:01/e"),
  ])
  expected = """
    Session 1: account ann
      2027-01-04T09:00:10Z for 1m41s, 4 page views
      entry /a
      exit  /bye
      1 page view on pc: signed in since 2027-01-04T09:00:00Z
      1 page view on pc: just after the sign-out at 2027-01-04T09:00:30Z
      1 page view on phone: same sitting as the later sign-out at 2027-01-04T09:01:50Z
      1 page view on phone: just after the sign-out at 2027-01-04T09:01:50Z

    Session 2: anonymous
      2027-01-04T09:00:36Z for 0s, 1 page view
      entry /b
      exit  /b
      1 page view on pc: after a sign-out

    Session 3: anonymous
      2027-01-04T09:03:20Z for 1m41s, 2 page views
      entry /d
      exit  /e
      2 page views on phone: after a sign-out

    7 page views in 3 sessions, and 0 page views by robots

    """
  with_tool(() => expect run_command("", input: input) == CommandResult { stdout: expected })
}

test "a sign-in at the first sign-out's instant prevents a repeat, but not one at the second's"
    with scenarios {
  input = json_lines([
    on_cookie("pc", "0+ann 1-ann 1+ann 1:10/a 2-ann 2:01/bye 3:20/b"),
    on_cookie("tab", "15+bob 15:30-bob 16:40/c 17:40-bob 17:40+bob 17:50/d"),
  ])
  expected = """
    Session 1: account ann
      2027-01-04T09:01:10Z for 51s, 2 page views
      entry /a
      exit  /bye
      1 page view on pc: signed in since 2027-01-04T09:01:00Z
      1 page view on pc: just after the sign-out at 2027-01-04T09:02:00Z

    Session 2: anonymous
      2027-01-04T09:03:20Z for 0s, 1 page view
      entry /b
      exit  /b
      1 page view on pc: after a sign-out

    Session 3: account bob
      2027-01-04T09:16:40Z for 1m10s, 2 page views
      entry /c
      exit  /d
      1 page view on tab: same sitting as the later sign-in at 2027-01-04T09:17:40Z
      1 page view on tab: signed in since 2027-01-04T09:17:40Z

    5 page views in 3 sessions, and 0 page views by robots

    """
  with_tool(() => expect run_command("", input: input) == CommandResult { stdout: expected })
}

test "a repeat sign-out doesn't take the entry page of the next person's visit" with scenarios {
  input = json_lines([
    on_cookie("pc", "0+ann 0:10/orders 0:30-ann 150/shoes 151-ann 152+bob 152:10/cart 154/paid"),
  ])
  expected = printed_table("page", [
    "/orders 1 1 0 1 0 1 1 0 1 0 0 0",
    "/shoes 1 1 0 0 240 0 1 0 1 0 0 0",
    "/cart 0 0 0 0 - 0 1 0 0 0 0 0",
    "/paid 0 0 0 0 - 1 1 0 0 0 0 0",
    "total 2 2 0 1 120 2 4 0 2 0 0 0",
  ])
  with_tool(() => expect run_command("--by page", input: input) == expected)
}

test "an empty log has no sessions" with scenarios {
  with_tool(() => {
    expect run_command("")
      == CommandResult { stdout: "0 page views in 0 sessions, and 0 page views by robots\n" }
  })
}

test "a page's name can't control the terminal" with scenarios {
  line = `{"type":"view","time":"2027-01-04T09:00:00.25Z","cookie":"c\n","page":"/\u001b[2J"}`
  with_tool(() => {
    expect run_command("", input: line).stdout.starts_with("""
      Session 1: anonymous
        2027-01-04T09:00:00.25Z for 0s, 1 page view
        entry /\u{fffd}[2J
        exit  /\u{fffd}[2J
        1 page view on c\u{fffd}: nobody signed in
      """)
  })
}

test "an account or a robot can't control the terminal, and --json keeps its name" with scenarios {
  input = json_lines([
    on_cookie("laptop", "0/ 1+a\u{1b}nn 2/cart"),
    on_cookie("b\rot", polling("/up", 10)),
  ])
  with_tool(() => {
    text = run_command("", input: input).stdout
    expect text.starts_with("Session 1: account a\u{fffd}nn\n")
    expect text.contains("\nRobot 1: cookie b\u{fffd}ot\n")

    lines = run_command("--json", input: input).stdout
    expect lines.contains(`"account":"a\u001bnn"`) and lines.contains(`"cookie":"b\rot"`)
  })
}

test "ten regular views are a robot's, unless --robot-run says otherwise" with scenarios {
  nine = json_lines([on_cookie("bot", polling("/up", 9))])
  ten = json_lines([on_cookie("bot", polling("/up", 10))])
  with_tool(() => {
    expect run_command("", input: ten).stdout == """
      Robot 1: cookie bot
        2027-01-04T09:00:00Z for 9m0s, 10 page views

      0 page views in 0 sessions, and 10 page views by robots

      """
    expect run_command("", input: nine).stdout.starts_with("Session 1")
    expect run_command("--robot-run 9", input: nine).stdout.starts_with("Robot 1")
    expect run_command("--robot-run 2").exit_code == 2
  })
}

test "the summary adds up all of the robots" with scenarios {
  input =
    json_lines([on_cookie("bot", polling("/up", 10)), on_cookie("spider", polling("/up", 12))])
  with_tool(() => {
    expect run_command("", input: input).stdout
      .ends_with("\n0 page views in 0 sessions, and 22 page views by robots\n")
  })
}

test "--json gives a session's views, each with its reason" with scenarios {
  expected = [
    `{"type":"session","account":"ann","start":"2027-01-04T09:00:00Z","duration_seconds":120,`,
    `"entry_page":"/","exit_page":"/cart","views":[`,
    `{"time":"2027-01-04T09:00:00Z","cookie":"laptop","page":"/",`,
    `"reason":"before_sign_in","evidence_time":"2027-01-04T09:01:00Z"},`,
    `{"time":"2027-01-04T09:02:00Z","cookie":"laptop","page":"/cart",`,
    `"reason":"signed_in","evidence_time":"2027-01-04T09:01:00Z"}]}`,
  ].join("")
  with_tool(() => {
    expect run_command("laptop --json") == CommandResult { stdout: "{expected}\n" }
  })
}

test "--json gives anonymous sessions and robots" with scenarios {
  input = json_lines([on_cookie("bot", polling("/up", 3)), one_view("2027-01-04T10:00:00.5Z", "c")])
  session = [
    `{"type":"session","account":null,"start":"2027-01-04T10:00:00.5Z","duration_seconds":0,`,
    `"entry_page":"/","exit_page":"/","views":[{"time":"2027-01-04T10:00:00.5Z","cookie":"c",`,
    `"page":"/","reason":"no_sign_in","evidence_time":null}]}`,
  ].join("")
  robot = [
    `{"type":"robot","cookie":"bot","start":"2027-01-04T09:00:00Z","duration_seconds":120,`,
    `"views":[{"time":"2027-01-04T09:00:00Z","page":"/up"},`,
    `{"time":"2027-01-04T09:01:00Z","page":"/up"},{"time":"2027-01-04T09:02:00Z","page":"/up"}]}`,
  ].join("")
  with_tool(() => {
    expect run_command("--json --robot-run 3", input: input)
      == CommandResult { stdout: "{session}\n{robot}\n" }
  })
}

fn quoted(moment: Moment?) -> Text {
  if moment is some(known) { "\"{Timestamp.of(known)}\"" } else { "null" }
}

fn span_json(views: [View]) -> Text {
  seconds = (views[views.size - 1].time - views[0].time).seconds()
  "\"start\":{quoted(views[0].time)},\"duration_seconds\":{seconds}"
}

fn session_json(session: [Placed]) -> Text {
  views = session.map(placed => placed.view)
  items = session.map(
    placed => [
      "\{\"time\":{quoted(placed.view.time)}",
      "\"cookie\":\"{placed.view.cookie}\"",
      "\"page\":\"{placed.view.page}\"",
      "\"reason\":\"{placed.reason}\"",
      "\"evidence_time\":{quoted(placed.evidence_time)}}",
    ].join(",")
  )
  [
    "\{\"type\":\"session\",\"account\":{json.encode(session[0].account)}",
    span_json(views),
    "\"entry_page\":\"{views[0].page}\"",
    "\"exit_page\":\"{views[views.size - 1].page}\"",
    "\"views\":[{items.join(",")}]}\n",
  ].join(",")
}

fn robot_json(views: [View]) -> Text {
  items = views.map(view => "\{\"time\":{quoted(view.time)},\"page\":\"{view.page}\"}")
  [
    "\{\"type\":\"robot\",\"cookie\":\"{views[0].cookie}\"",
    span_json(views),
    "\"views\":[{items.join(",")}]}\n",
  ].join(",")
}

// A random log's shuffled lines, some random options, and what the model makes of the two.
data Trial { input: Text, options: Text, pause: Duration, outcome: Outcome }

fn random_trials(seed: u64, draw_log: fn(edit random.Rng) -> Events) -> List<Trial> {
  var rng = random.new(seed), trials = List<Trial>()
  for _ in 0..300 {
    log = draw_log(edit rng)
    (pause, robot_run) = (1m * (1 + rng.below(6)), 3 + rng.below(2))
    var lines: List<Text> = json_lines([log]).lines().map(line => copy line)
    rng.shuffle(edit lines)
    trials.push(Trial {
      input: lines.join("\n"),
      options: "--pause {pause} --robot-run {robot_run}",
      pause,
      outcome: expected_outcome(log, pause, robot_run),
    })
  }

  trials
}

fn headings(outcome: Outcome) -> List<Text> {
  sessions = List.filled_by(outcome.sessions.size, at => {
    account = outcome.sessions[at][0].account
    name: Text = if account is some(id) { "account {id}" } else { "anonymous" }
    "Session {at + 1}: {name}"
  })

  robots = List.filled_by(outcome.robots.size, at => {
    "Robot {at + 1}: cookie {outcome.robots[at][0].cookie}"
  })

  sessions + robots
}

// The proofs begin after the lines are read and end before anything is printed, so this covers
// both.
test "the command prints what the model gives, for shuffled lines" with scenarios {
  set_time_limit(120s)
  with_tool(() => {
    var robot_count = 0
    for trial in random_trials(2, (edit rng) => random_log(edit rng)) {
      Trial { input, options, outcome: expected, .. } = trial
      printed = expected.sessions.map(session => session_json(session))
        + expected.robots.map(views => robot_json(views))
      expect run_command("{options} --json", input: input)
        == CommandResult { stdout: printed.join("") }

      // The text has a heading for each session and robot, and a reason for each view.
      text = run_command(options, input: input).stdout.lines()
      expect text
          .filter(line => line.starts_with("Session") or line.starts_with("Robot"))
          .join("\n")
        == headings(expected).join("\n")
      explained = text
        .filter(line => line.contains(" on "))
        .sum(line => line.trim().cut(' ').0.to_int() else panic("a count"))
      expect explained == expected.sessions.sum(session => session.size)
      robot_count += expected.robots.size
    }

    expect robot_count > 10
  })
}

const columns: List<Text> = [
  "visits", "accounts", "anonymous", "bounces", "mean_seconds", "exits", "views", "robot_views",
  "by_cookie", "less_robots", "less_joined", "plus_split",
]

// Each row is given with a space for each tab.
fn printed_table(heading: Str, rows: [Str]) -> CommandResult {
  CommandResult { stdout: "{heading} {columns.join(" ")}\n{rows.join("\n")}\n".replace(" ", "\t") }
}

// The same rows with --json. A name is given as it is between its quotes, with any escapes.
fn printed_json_table(kind: Str, rows: [Str]) -> CommandResult {
  var stdout = ""
  for row in rows {
    (name, some(values)) = row.cut(' ') else panic("a name and its values")
    stdout += "\{\"type\":"
    stdout += if name == "total" { `"total"` } else { "\"{kind}\",\"{kind}\":\"{name}\"" }
    for at, value in values.replace("-", "null").words().list() {
      stdout += ",\"{columns[at]}\":{value}"
    }

    stdout += "}\n"
  }

  CommandResult { stdout }
}

// Ann uses two devices, Bob takes over one of them, and there's a robot and a stranger.
fn busy_day() -> Text {
  json_lines([
    on_cookie("laptop", "0/ 2/shoes 3+ann 4/cart 20+bob 21/orders 22:01/shoes"),
    on_cookie("phone", "15/mail 15:20+ann 18:30/paid"),
    on_cookie("monitor", polling("/health", 10, first_minute: 60, minutes_apart: 5)),
    on_cookie("tablet", "180/"),
  ])
}

test "--by page has a row for each page, by most visits and then by name" with scenarios {
  expected = printed_table("page", [
    "/ 2 1 1 1 555 1 2 0 2 0 0 0",
    "/orders 1 1 0 0 61 0 1 0 0 0 0 1",
    "/cart 0 0 0 0 - 0 1 0 0 0 0 0",
    "/health 0 0 0 0 - 0 0 10 1 1 0 0",
    "/mail 0 0 0 0 - 0 1 0 1 0 1 0",
    "/paid 0 0 0 0 - 1 1 0 0 0 0 0",
    "/shoes 0 0 0 0 - 1 2 0 0 0 0 0",
    "total 3 2 1 1 390 3 8 10 4 1 1 1",
  ])
  with_tool(() => expect run_command("--by page", input: busy_day()) == expected)
}

test "a log with no views gives the header and the total" with scenarios {
  input = each("", json_lines([on_cookie("pc", "0+ann")]))
  by = each("day", "page")
  expected = printed_table(by, ["total 0 0 0 0 - 0 0 0 0 0 0 0"])
  with_tool(() => expect run_command("--by {by}", input: input) == expected)
}

test "pages keep their own rows, in the order of their bytes, however they're shown"
    with scenarios {
  pages = ["", "/\t2", "/\n1", "/\u{1b}1", "/A", "/a", "/\u{fffd}1", "/\u{1f600}", "total"]
  shown = ["", "/?2", "/?1", "/?1", "/A", "/a", "/?1", "/\u{1f600}", "total"]
  input = json_lines(pages.reversed().map(page => one_view(morning, "c", page)))
  with_tool(() => {
    lines = run_command("--by page", input: input).stdout.lines()
    expect lines.map(line => line.cut('\t').0.replace("\u{fffd}", "?")).join(" ")
      == "page {shown.join(" ")} total"
    expect lines.all(line => line.count("\t") == 12)
  })
}

test "an invalid line prints no table" with scenarios {
  with_tool(() => expect run_command("--by page laptop bad") == run_command("laptop bad"))
}

test "--by day shows where the difference from the count by cookie went" with scenarios {
  expected = printed_table("day", [
    "2027-01-04 3 2 1 1 390 3 8 10 4 1 1 1",
    "total 3 2 1 1 390 3 8 10 4 1 1 1",
  ])
  with_tool(() => expect run_command("--by day", input: busy_day()) == expected)
}

test "a visit isn't cut at the zone's midnight, and only days with views have rows" with scenarios {
  monday = json_lines([
    one_view("2027-01-02T12:00:00Z", "kiosk"),
    on_cookie("pc", "0/ 9:59/cart", start: "2027-01-04T22:50:00Z"),
  ])
  midnight = "2027-01-04T23:00:00Z"
  tuesday = json_lines([
    on_cookie("pc", "0/pay 0+ann 3420+ann", start: midnight),
    on_cookie("phone", "4+ann 5/paid", start: midnight),
  ])
  expected = printed_table("day", [
    "2027-01-02 1 0 1 1 0 1 1 0 1 0 0 0",
    "2027-01-04 1 1 0 0 900 0 2 0 1 0 0 0",
    "2027-01-05 0 0 0 0 - 1 2 0 1 0 1 0",
    "total 2 1 1 1 450 2 5 0 3 0 1 0",
  ])
  files = [("mon.jsonl", monday.bytes), ("tue.jsonl", tuesday.bytes)]
  scenarios.run(main, autostart: false, files: files, () => {
    expect run_command("--by day --zone Europe/Berlin tue.jsonl mon.jsonl") == expected
  })
}

test "a day has one row, even if the clocks go back into it" with scenarios {
  // At a minute past midnight, the clocks went back an hour.
  input = json_lines([on_cookie("c", "0/ 1:30/ 5/", start: "2006-10-29T02:29:00Z")])
  expected = printed_table("day", [
    "2006-10-28 1 0 1 0 300 1 2 0 1 0 0 0",
    "2006-10-29 0 0 0 0 - 0 1 0 0 0 0 0",
    "total 1 0 1 0 300 1 3 0 1 0 0 0",
  ])
  with_tool(() => expect run_command("--by day --zone America/St_Johns", input: input) == expected)
}

test "a wrong --by or --zone is named, before any input is read" with scenarios {
  unknown = "--zone: must be the name of an IANA time zone, such as Europe/Berlin"
  (options, message) = each(
    ("--by week", "--by has to be one of day, page"),
    ("--by day --zone Europe/Atlantis", unknown),
    ("--by day --zone europe/berlin", unknown),
    ("--by day --zone=", unknown),
    ("--zone UTC", "--zone can only be used with --by day"),
    ("--by page --zone UTC", "--zone can only be used with --by day"),
  )
  with_tool(() => {
    result = run_command("{options} bad")
    expect result.exit_code == 2 and result.stdout == ""
    expect result.stderr.contains(message)
  })
}

fn dateless(time: Str) -> CommandResult {
  message = "the page view at {time} has a date outside the years 0 to 9999 in this zone"
  CommandResult { exit_code: 1, stderr: "visits: {message}\n" }
}

test "a view whose date in the zone is out of range stops the run" with scenarios {
  (name, time) =
    each(("Asia/Tokyo", "9999-12-31T23:59:59Z"), ("America/New_York", "0000-01-01T00:00:00.5Z"))
  input = json_lines([one_view(morning, "pc"), one_view(time, "pc")])
  with_tool(() => {
    expect run_command("--by day --zone {name}", input: input) == dateless(time)
    expect run_command("--by day", input: input).stdout.contains("\n{time[..10]}\t1\t")
  })
}

test "the earliest view with no date is named, even a robot's, but never a sign" with scenarios {
  start = "9999-12-31T20:00:00Z"
  input = json_lines([on_cookie("a", "0+ann 5/", start), on_cookie("bot", "1/ 2/ 3/", start)])
  with_tool(() => {
    expect run_command("--by day --zone Asia/Tokyo --robot-run 3", input: input)
      == dateless("9999-12-31T20:01:00Z")
  })
}

test "--json gives each day as an object, with a day of 25 hours as one" with scenarios {
  input = json_lines([
    on_cookie("a", "0+ann", start: "2027-11-07T03:00:00Z"),
    one_view("2027-11-07T03:59:59Z", "a"),
    one_view("2027-11-07T04:00:00Z", "b"),
    one_view("2027-11-07T04:00:01.600000Z", "b", "/x"),
    one_view("2027-11-08T04:59:56Z", "a"),
    one_view("2027-11-08T04:59:58.600000Z", "a", "/x"),
    one_view("2027-11-08T05:00:00Z", "c"),
  ])
  expected = printed_json_table("day", [
    "2027-11-06 1 1 0 1 0 1 1 0 1 0 0 0",
    "2027-11-07 2 1 1 0 2 2 4 0 2 0 0 0",
    "2027-11-08 1 0 1 1 0 1 1 0 1 0 0 0",
    "total 4 1 2 2 1 4 6 0 4 0 0 0",
  ])
  with_tool(() => {
    expect run_command("--by day --zone America/New_York --json", input: input) == expected
  })
}

test "--json keeps a page exactly, and has null for no mean" with scenarios {
  input = json_lines([
    on_cookie("k", "0/poll 1/poll 2/poll 2:20/b 12:20/b 12:20/b"),
    on_cookie("x", "59+ann"),
    one_view("2027-01-04T10:00:00Z", "x", "/Z\tz"),
    on_cookie("y", "59:30+ann 60/a"),
  ])
  expected = printed_json_table("page", [
    "/b 2 0 2 1 0 2 3 0 1 0 0 1",
    `/Z\tz 1 1 0 0 0 0 1 0 1 0 0 0`,
    "/a 0 0 0 0 - 1 1 0 1 0 1 0",
    "/poll 0 0 0 0 - 0 0 3 1 1 0 0",
    "total 3 1 2 1 0 3 5 3 4 1 1 1",
  ])
  with_tool(() => {
    expect run_command("--by page --json --pause 10m --robot-run 3", input: input) == expected
  })
}

test "--json gives just the total for a log with no views" with scenarios {
  total = `{"type":"total","visits":0,"accounts":0,"anonymous":0,"bounces":0,"mean_seconds":null,"exits":0,"views":0,"robot_views":0,"by_cookie":0,"less_robots":0,"less_joined":0,"plus_split":0}`
  with_tool(() => expect run_command("--by day --json") == CommandResult { stdout: "{total}\n" })
}

// Ann and a stranger reach two pages by seven addresses.
fn ad_clicks() -> Text {
  json_lines([
    on_cookie("laptop", "0/Shoes?gclid=1 0:30+ann 1/cart 120/shoes?gclid=2 120:30/shoes?page=2"),
    on_cookie("phone", "3:20/shoes/#sizes 3:30+ann 5:01/cart/?step=2"),
    on_cookie("tablet", "60/SHOES"),
  ])
}

test "--merge-pages counts each column over the merged row, and keeps the total" with scenarios {
  total = "total 3 1 1 1 110 3 7 0 4 0 1 0"
  merged = printed_table("page", [
    "/Shoes 3 1 1 1 110 2 5 0 4 0 1 0",
    "/cart 0 0 0 0 - 1 2 0 0 0 0 0",
    total,
  ])
  apart = printed_table("page", [
    "/SHOES 1 0 1 1 0 1 1 0 1 0 0 0",
    "/Shoes?gclid=1 1 1 0 0 301 0 1 0 1 0 0 0",
    "/shoes?gclid=2 1 1 0 0 30 0 1 0 1 0 0 0",
    "/cart 0 0 0 0 - 0 1 0 0 0 0 0",
    "/cart/?step=2 0 0 0 0 - 1 1 0 0 0 0 0",
    "/shoes/#sizes 0 0 0 0 - 0 1 0 1 0 1 0",
    "/shoes?page=2 0 0 0 0 - 1 1 0 0 0 0 0",
    total,
  ])
  with_tool(() => {
    expect run_command("--by page --merge-pages", input: ad_clicks()) == merged
    expect run_command("--by page", input: ad_clicks()) == apart
  })
}

// A view of each page in turn, ten seconds apart and each on a cookie of its own.
fn bounces_on(pages: [Str]) -> Text {
  json_lines(
    List.filled_by(pages.size, at => one_view("{moment(morning) + 10s * at}", "c{at}", pages[at]))
  )
}

test "a name that a spreadsheet would misread gets an apostrophe, and keeps its place"
    with scenarios {
  input = bounces_on(["=1+1", `"x`, "/a=b", "@sum", "-", "+1", "", "'q"])
  names = ["", `'"x`, "'q", "'+1", "'-", "/a=b", "'=1+1", "'@sum"]
  rows = names.map(name => "{name} 1 0 1 1 0 1 1 0 1 0 0 0").join("\n")
  expected = printed_table("page", [rows, "total 8 0 8 8 0 8 8 0 8 0 0 0"])
  with_tool(() => expect run_command("--by page", input: input) == expected)
}

test "no field of a text table opens a quoted cell or a formula, whatever the pages"
    with scenarios {
  options = each("--by page", "--by page --merge-pages", "--by day")
  start = each("", " ", "'", "\t", "/\t", "/\n", "/\r", "?", "\u{feff}")
  pages = List.filled_by(128, code => "{start}{Char(u8(code))}1")
  with_tool(() => {
    result = run_command(options, input: bounces_on(pages.map(page => page[..])))
    expect result.exit_code == 0
    for line in result.stdout.lines() {
      expect line.count("\t") == 12 and not line.starts_with("-")
      for field in line.split('\t') { expect field.get(0) is not some('"' | '=' | '+' | '@') }
    }
  })
}

test "--json and the ordinary report add no apostrophe" with scenarios {
  input = bounces_on(["=1+1", `"x`, ""])
  expected = printed_json_table("page", [
    " 1 0 1 1 0 1 1 0 1 0 0 0",
    `\"x 1 0 1 1 0 1 1 0 1 0 0 0`,
    "=1+1 1 0 1 1 0 1 1 0 1 0 0 0",
    "total 3 0 3 3 0 3 3 0 3 0 0 0",
  ])
  with_tool(() => {
    expect run_command("--by page --json", input: input) == expected
    expect run_command("", input: input).stdout.contains("  entry =1+1\n  exit  =1+1\n")
  })
}

test "a merged row keeps the spelling of its first view's path" with scenarios {
  input = bounces_on([
    "/?ad=1",
    "?ad=1",
    "//",
    "",
    "/Sale/WinterBoots/#top?x",
    "/sale/winterboots//?next=/a#b",
    "/sale//winterboots",
  ])
  expected = printed_table("page", [
    "/ 4 0 4 4 0 4 4 0 4 0 0 0",
    "/Sale/WinterBoots/ 2 0 2 2 0 2 2 0 2 0 0 0",
    "/sale//winterboots 1 0 1 1 0 1 1 0 1 0 0 0",
    "total 7 0 7 7 0 7 7 0 7 0 0 0",
  ])
  with_tool(() => expect run_command("--by page --merge-pages", input: input) == expected)
}

test "--merge-pages decodes nothing, and rows that tie go by their names' bytes" with scenarios {
  input = bounces_on(["/é", "/É", "/a", "/%61", "/Z", "/a%3Fb", "/a "])
  names = ["/%61", "/Z", "/a", "/a␣", "/a%3Fb", "/É", "/é"]
  rows = names.map(name => "{name} 1 0 1 1 0 1 1 0 1 0 0 0").join("\n")
  stdout = printed_table("page", [rows, "total 7 0 7 7 0 7 7 0 7 0 0 0"]).stdout.replace("␣", " ")
  with_tool(() => {
    expect run_command("--by page --merge-pages", input: input) == CommandResult { stdout }
  })
}

test "a robot's view can name a merged row" with scenarios {
  input = json_lines([
    on_cookie("monitor", List.filled_by(10, at => "{at}/Status/?n={at}").join(" ")),
    on_cookie("pc", "16:40/status 17:25/help"),
  ])
  expected = printed_json_table("page", [
    "/Status/ 1 0 1 0 45 0 1 10 2 1 0 0",
    "/help 0 0 0 0 - 1 1 0 0 0 0 0",
    "total 1 0 1 0 45 1 2 10 2 1 0 0",
  ])
  with_tool(() => {
    expect run_command("--by page --merge-pages --json", input: input) == expected
  })
}

test "merging changes no entry or exit, and makes no bounce" with scenarios {
  input = json_lines([on_cookie("pc", "0/Zoo?x=1 0/apes"), on_cookie("tv", "0:10/zoo 0:10/zoo")])
  expected = printed_table("page", [
    "/Zoo 2 0 2 0 0 1 3 0 2 0 0 0",
    "/apes 0 0 0 0 - 1 1 0 0 0 0 0",
    "total 2 0 2 0 0 2 4 0 2 0 0 0",
  ])
  with_tool(() => expect run_command("--by page --merge-pages", input: input) == expected)
}

test "an empty path is named /, and only --json keeps control characters" with scenarios {
  input = bounces_on(["#top", "/", "/A\tb?x", "/a\tB/", "/A\nb"])
  as_json = printed_json_table("page", [
    "/ 2 0 2 2 0 2 2 0 2 0 0 0",
    `/A\tb 2 0 2 2 0 2 2 0 2 0 0 0`,
    `/A\nb 1 0 1 1 0 1 1 0 1 0 0 0`,
    "total 5 0 5 5 0 5 5 0 5 0 0 0",
  ])
  as_text = printed_table("page", [
    "/ 2 0 2 2 0 2 2 0 2 0 0 0",
    "/A\u{fffd}b 2 0 2 2 0 2 2 0 2 0 0 0",
    "/A\u{fffd}b 1 0 1 1 0 1 1 0 1 0 0 0",
    "total 5 0 5 5 0 5 5 0 5 0 0 0",
  ])
  with_tool(() => {
    expect run_command("--by page --merge-pages --json", input: input) == as_json
    expect run_command("--by page --merge-pages", input: input) == as_text
  })
}

test "the home page's merged row is named /, and is ordered by that name" with scenarios {
  input = bounces_on(["?ad=1", "/", "+A?x=1", "+a/", "/b"])
  expected = printed_table("page", [
    "'+A 2 0 2 2 0 2 2 0 2 0 0 0",
    "/ 2 0 2 2 0 2 2 0 2 0 0 0",
    "/b 1 0 1 1 0 1 1 0 1 0 0 0",
    "total 5 0 5 5 0 5 5 0 5 0 0 0",
  ])
  with_tool(() => expect run_command("--by page --merge-pages", input: input) == expected)
}

test "a row's first view goes by time, cookie and whole page, and never by line" with scenarios {
  (first, second, name) = each(
    (on_cookie("b", "0/shoes"), on_cookie("a", "1/SHOES"), "/shoes"),
    (on_cookie("a", "0/shoes"), on_cookie("b", "0/SHOES"), "/shoes"),
    (on_cookie("a", "0/shoes/"), on_cookie("a", "0/shoes?ad=1"), "/shoes/"),
  )
  input = json_lines(each([first, second], [second, first]))
  with_tool(() => {
    lines = run_command("--by page --merge-pages", input: input).stdout.lines()
    expect lines.map(line => line.cut('\t').0).join(" ") == "page {name} total"
  })
}

test "--merge-pages needs --by page, which is checked before any input is read" with scenarios {
  options = each("", "--json", "--by day", "--by day --zone UTC")
  file = each("laptop", "bad")
  with_tool(() => {
    result = run_command("{options} --merge-pages {file}")
    expect result.exit_code == 2 and result.stdout == ""
    expect result.stderr.contains("--merge-pages can only be used with --by page")
  })
}

test "each table is the model's, for shuffled lines on both sides of midnight" with scenarios {
  set_time_limit(120s)
  (grouping, start, offset): (Str, Str, Duration?) = each(
    ("page", "2027-01-04T23:48:00Z", none),
    ("day", "1969-12-31T23:48:00Z", 0s),
    ("day --zone Asia/Kolkata", "2027-01-04T18:18:00Z", 330m),
  )
  with_tool(() => {
    var used_columns = Set<Int>()
    for trial in random_trials(4, (edit rng) => random_log(edit rng, start)) {
      rows = expected_rows(trial.outcome, trial.pause, offset)
      expect run_command("--by {grouping} {trial.options}", input: trial.input)
        == printed_table(grouping.cut(' ').0, rows.map(row => row[..]))

      for column, value in rows[rows.size - 1].words().list() {
        if (value.to_int() else 0) > 0 { used_columns.add(column) }
      }
    }

    expect used_columns.size == 12
  })
}

test "a merged table is the model's for shuffled lines, and keeps the total" with scenarios {
  set_time_limit(120s)
  with_tool(() => {
    var rows_saved = 0
    for trial in random_trials(5, (edit rng) => random_log_of_addresses(edit rng)) {
      rows = expected_merged_rows(trial.outcome, trial.pause)
      merged = run_command("--by page --merge-pages {trial.options}", input: trial.input)
      expect merged == printed_table("page", rows.map(row => row[..]))

      apart = run_command("--by page {trial.options}", input: trial.input)
      expect merged.stdout.lines().last() == apart.stdout.lines().last()
      rows_saved += apart.stdout.count("\n") - merged.stdout.count("\n")
    }

    expect rows_saved > 1000
  })
}

const sample: [u8] = embed "../sample.jsonl"
const readme: [u8] = embed "../README.md"

test "the README shows what the sample gives" with scenarios {
  options = each("", "--by day", "--by page")
  with_tool(() => {
    shown = "```\n{run_command(options, input: sample).stdout}```"
    expect readme.contains(shown)
  })
}
