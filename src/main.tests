// These tests, and those in command/, run the real main on a simulated machine.
import server/scenarios { CommandResult, run_command }
import ./holders { Doubt, JoinReason }
import ./samples { json_lines, morning, on_cookie, one_view, polling }
import ./command/printed_tables { printed_table }

pub const laptop = """
  \{"type":"view","time":"2027-01-04T09:00:00Z","cookie":"laptop","page":"/"}
  \{"type":"sign_in","time":"2027-01-04T09:01:00Z","cookie":"laptop","account":"ann"}
  \{"type":"view","time":"2027-01-04T09:02:00Z","cookie":"laptop","page":"/cart"}
  """

pub const phone = """
  \{"type":"sign_in","time":"2027-01-04T09:10:00Z","cookie":"phone","account":"ann"}
  \{"type":"view","time":"2027-01-04T09:12:30Z","cookie":"phone","page":"/paid"}
  """

const report = """
  Session 1: account ann
    2027-01-04T09:00:00Z for 12m30s, 3 page views
    entry /
    exit  /paid
    1 page view on laptop: same sitting as the later sign-in at 2027-01-04T09:01:00Z
    1 page view on laptop: signed in since 2027-01-04T09:01:00Z
    1 page view on phone: signed in since 2027-01-04T09:10:00Z

  3 page views in 1 session, and 0 page views by robots

  """

const sample: [u8] = embed "../sample.jsonl"
const readme: [u8] = embed "../README.md"

// Runs a scene on a machine that has the files laptop and phone, and one called bad.
pub fn with_tool(scene: fn()) {
  files = [("laptop", laptop), ("phone", phone), ("bad", "\n\{\"type\":\"view\"}\n")]
  scenarios.run(main, autostart: false, files: files.map(x => (x.0, x.1.bytes)), scene)
}

test "several files are read as one log, and so is standard input" with scenarios {
  with_tool(() => {
    expected = CommandResult { stdout: report }
    expect run_command("laptop phone") == expected
    expect run_command("", input: "{phone}\r\n\r\n{laptop}\n") == expected
  })
}

test "an invalid line stops the run, and is named" with scenarios {
  with_tool(() => {
    expect run_command("laptop bad")
      == CommandResult { exit_code: 1, stderr: "visits: bad, line 2: \"cookie\": is needed\n" }
  })
}

test "an invalid line on standard input is named too" with scenarios {
  with_tool(() => {
    message = "visits: standard input, line 3: \"cookie\": is needed\n"
    expect run_command("", input: "{phone}\n\{\"type\":\"view\"}")
      == CommandResult { exit_code: 1, stderr: message }
  })
}

test "a stand-in for a cookie or an account stops the run" with scenarios {
  (lines, place) = each(
    (
      [
        `{"type":"view","time":"2027-01-04T09:00:00Z","cookie":"-1","page":"/"}`,
        `{"type":"view","time":"2027-01-04T09:00:05Z","cookie":"-","page":"/jobs"}`,
        `{"type":"sign_in","time":"2027-01-04T09:01:00Z","cookie":"-","account":"ann"}`,
      ],
      `line 2: "cookie"`,
    ),
    (
      [
        `{"type":"view","time":"2027-01-04T09:00:00Z","cookie":"pc","page":"/"}`,
        `{"type":"sign_in","time":"2027-01-04T09:00:30Z","cookie":"pc","account":"ann lee"}`,
        `{"type":"sign_in","time":"2027-01-04T09:01:00Z","cookie":"pc","account":" \t"}`,
      ],
      `line 3: "account"`,
    ),
  )
  message = "visits: standard input, {place}: can't be \"-\", or only spaces and tabs\n"
  with_tool(() => {
    expect run_command("", input: lines.join("\n"))
      == CommandResult { exit_code: 1, stderr: message }
  })
}

test "a numeric time is refused, with the form that's needed" with scenarios {
  line = `{"type":"view","time":1799053200,"cookie":"pc","page":"/"}`
  message = "visits: standard input, line 1: \"time\": must be a string in RFC 3339 form, such as 2026-01-02T03:04:05Z\n"
  with_tool(() => {
    expect run_command("", input: line) == CommandResult { exit_code: 1, stderr: message }
  })
}

test "a line with two types is refused, and the field is named" with scenarios {
  line = `{"type":"view","time":"2027-01-04T09:01:00Z","cookie":"pc","page":"/a","NAME":"view"}`
  input = "{json_lines([on_cookie("pc", "0/")])}\n{line.replace("NAME", each("type", `t\u0079pe`))}"
  message = "visits: standard input, line 2: \"type\": appears twice\n"
  with_tool(() => {
    expect run_command("", input: input) == CommandResult { exit_code: 1, stderr: message }
  })
}

test "the message names whichever field is repeated, missing or of the wrong type" with scenarios {
  (kind, last) = each(("view", "page"), ("sign_in", "account"), ("sign_out", "account"))
  fields = [("type", kind), ("time", "2027-01-04T09:00:00Z"), ("cookie", "pc"), (last, "x")]
  members = fields.map(((name, value)) => "\"{name}\":\"{value}\"")
  with_tool(
    () => for at, (name, _) in fields {
      start = "visits: standard input, line 1: \"{name}\": "
      for place in 0..=members.size {
        twice = members[..place] + [members[at]] + members[place..]
        expect run_command("", input: "\{{twice.join(",")}}")
          == CommandResult { exit_code: 1, stderr: "{start}appears twice\n" }
      }

      others = members.filter(member => member != members[at]).join(",")
      for wrong in ["", `,"NAME":null`, `,"NAME":1`, `,"NAME":{"a":1,"a":2}`] {
        result = run_command("", input: "\{{others}{wrong.replace("NAME", name)}}")
        expect result.exit_code == 1 and result.stderr.starts_with(start)
      }
    }
  )
}

// The text as Latin-1 has it, with a single byte for each character.
fn latin1(text: Str) -> List<u8> { text.char_list().map(char => u8(Int(char))) }

test "a byte that isn't UTF-8 is ignored with its field, and is U+FFFD in a page" with scenarios {
  input = latin1(
    `{"type":"view","time":"2027-01-04T09:00:00Z","cookie":"pc","page":"/café","agent":"café"}`
  )
  options = each("", "--json", "--by page", "--by page --json", "--by page --merge-pages")
  with_tool(() => {
    result = run_command(options, input: input)
    expect result.exit_code == 0 and result.stdout.contains("/caf\u{fffd}")
    expect result == run_command(options, input: json_lines([on_cookie("pc", "0/caf\u{fffd}")]))
  })
}

test "a byte that isn't UTF-8 in a cookie or an account stops the run" with scenarios {
  (name, place) = each(("laptop", `line 1: "cookie"`), ("ann", `line 2: "account"`))
  message = "visits: standard input, {place}: can't be empty or damaged\n"
  with_tool(() => {
    expect run_command("", input: latin1(laptop.replace(name, "rené")))
      == CommandResult { exit_code: 1, stderr: message }
  })
}

test "a file in UTF-16 is refused" with scenarios {
  little = laptop.bytes.flat_map(byte => concat([[byte], [0]]))
  big = laptop.bytes.flat_map(byte => concat([[0], [byte]]))
  input = each(little, big, concat([[0xff, 0xfe], little]), concat([[0xfe, 0xff], big]))
  with_tool(() => {
    result = run_command("", input: input)
    expect result.exit_code == 1 and result.stdout == ""
    expect result.stderr.starts_with("visits: standard input, line 1: must be JSON")
  })
}

test "a missing file stops the run" with scenarios {
  with_tool(() => {
    expect run_command("laptop x")
      == CommandResult { exit_code: 2, stderr: "visits: \"x\": no such file or folder\n" }
  })
}

test "--pause sets the gap that ends a session" with scenarios {
  with_tool(() => {
    expect run_command("laptop --pause 2m").stdout.contains("\n2 page views in 2 sessions,")
    expect run_command("laptop --pause 0s").exit_code == 2
  })
}

test "a long pause is 30 minutes by default, to the microsecond" with scenarios {
  (second_time, sessions) = each(("09:29:59.999999", "1 session"), ("09:30:00", "2 sessions"))
  input = json_lines([one_view(morning, "c"), one_view("2027-01-04T{second_time}Z", "c")])
  with_tool(() => {
    expect run_command("", input: input).stdout.contains("\n2 page views in {sessions},")
  })
}

// Each story has one view, at minute 60.
table Example     | story: Str          | visitor: Str  | wording: Str {
  after_sign_out  | "59:59-ann 60/"     | "account ann" | "just after the sign-out at 2027-01-04T09:59:59Z"
  signed_in       | "59+ann 60/"        | "account ann" | "signed in since 2027-01-04T09:59:00Z"
  before_sign_in  | "60/ 61+ann"        | "account ann" | "same sitting as the later sign-in at 2027-01-04T10:01:00Z"
  before_sign_out | "60/ 62-ann"        | "account ann" | "same sitting as the later sign-out at 2027-01-04T10:02:00Z"
  still_signed_in | "1+ann 60/"         | "account ann" | "the cookie's only account, not signed out since 2027-01-04T09:01:00Z"
  only_account    | "60/ 120+ann"       | "account ann" | "the cookie's only account, first seen at 2027-01-04T11:00:00Z"
  no_sign_in      | "60/"               | "anonymous"   | "nobody signed in"
  contested       | "59-ann 60/ 61+bob" | "anonymous"   | "two accounts could claim it"
  shared_cookie   | "0+ann 60/ 120+bob" | "anonymous"   | "several accounts use the cookie, and none was seen in this sitting"
  signed_out      | "59-ann 60/"        | "anonymous"   | "after a sign-out"
}

expect Example.all.map(example => example.name)
  == JoinReason.all.map(reason => reason.name) + Doubt.all.map(doubt => doubt.name)

test "each reason has its wording in the text, and its name in the JSON" with scenarios {
  example = each(Example.all)
  input = json_lines([on_cookie("c", example.story)])
  expected = """
    Session 1: {example.visitor}
      2027-01-04T10:00:00Z for 0s, 1 page view
      entry /
      exit  /
      1 page view on c: {example.wording}

    1 page view in 1 session, and 0 page views by robots

    """
  with_tool(() => {
    expect run_command("", input: input) == CommandResult { stdout: expected }
    expect run_command("--json", input: input).stdout.contains("\"reason\":\"{example.name}\"")
  })
}

test "views with one reason share a line, unless they rest on different sign-ins" with scenarios {
  with_tool(() => {
    expect run_command("", input: json_lines([on_cookie("c", "0+ann 1/ 1/ 2+ann 3/")])).stdout
      .contains("""
        exit  /
          2 page views on c: signed in since 2027-01-04T09:00:00Z
          1 page view on c: signed in since 2027-01-04T09:02:00Z

        """)
  })
}

test "the page that a sign-out lands on ends that visit, whoever signs in next" with scenarios {
  input = json_lines([on_cookie("pc", "0+ann 1/orders 2-ann 2:01/bye 2:40/login 3+bob 3:01/home")])
  expected = """
    Session 1: account ann
      2027-01-04T09:01:00Z for 1m1s, 2 page views
      entry /orders
      exit  /bye
      1 page view on pc: signed in since 2027-01-04T09:00:00Z
      1 page view on pc: just after the sign-out at 2027-01-04T09:02:00Z

    Session 2: anonymous
      2027-01-04T09:02:40Z for 0s, 1 page view
      entry /login
      exit  /login
      1 page view on pc: two accounts could claim it

    Session 3: account bob
      2027-01-04T09:03:01Z for 0s, 1 page view
      entry /home
      exit  /home
      1 page view on pc: signed in since 2027-01-04T09:03:00Z

    4 page views in 3 sessions, and 0 page views by robots

    """
  with_tool(() => {
    expect run_command("", input: input) == CommandResult { stdout: expected }
  })
}

test "a sign-out keeps the views from its instant to 5 seconds later" with scenarios {
  input = json_lines([on_cookie("pc", "0/orders 1-ann 1/logout 1:05/bye 1:06/news")])
  own = [
    `{"type":"session","account":"ann","start":"2027-01-04T09:00:00Z","duration_seconds":65,`,
    `"entry_page":"/orders","exit_page":"/bye","views":[`,
    `{"time":"2027-01-04T09:00:00Z","cookie":"pc","page":"/orders",`,
    `"reason":"before_sign_out","evidence_time":"2027-01-04T09:01:00Z"},`,
    `{"time":"2027-01-04T09:01:00Z","cookie":"pc","page":"/logout",`,
    `"reason":"after_sign_out","evidence_time":"2027-01-04T09:01:00Z"},`,
    `{"time":"2027-01-04T09:01:05Z","cookie":"pc","page":"/bye",`,
    `"reason":"after_sign_out","evidence_time":"2027-01-04T09:01:00Z"}]}`,
  ].join("")
  anonymous = [
    `{"type":"session","account":null,"start":"2027-01-04T09:01:06Z","duration_seconds":0,`,
    `"entry_page":"/news","exit_page":"/news","views":[`,
    `{"time":"2027-01-04T09:01:06Z","cookie":"pc","page":"/news",`,
    `"reason":"signed_out","evidence_time":null}]}`,
  ].join("")
  with_tool(() => {
    expect run_command("--json", input: input) == CommandResult { stdout: "{own}\n{anonymous}\n" }
  })
}

test "a sign-out keeps no view if someone is signed in, or if it ties" with scenarios {
  input = json_lines([
    on_cookie("pc", "0+bob 0:10/b1 1-cy 1:01/b2"),
    on_cookie("kiosk", "5-di 5-ed 5:01/bye"),
  ])
  expected = """
    Session 1: anonymous
      2027-01-04T09:00:10Z for 0s, 1 page view
      entry /b1
      exit  /b1
      1 page view on pc: two accounts could claim it

    Session 2: account bob
      2027-01-04T09:01:01Z for 0s, 1 page view
      entry /b2
      exit  /b2
      1 page view on pc: signed in since 2027-01-04T09:00:00Z

    Session 3: anonymous
      2027-01-04T09:05:01Z for 0s, 1 page view
      entry /bye
      exit  /bye
      1 page view on kiosk: after a sign-out

    3 page views in 3 sessions, and 0 page views by robots

    """
  with_tool(() => {
    expect run_command("", input: input) == CommandResult { stdout: expected }
  })
}

test "a late sign-out doesn't split the next person's visit" with scenarios {
  input = json_lines([on_cookie("pc", "0+ann 0:01/a 1+bob 1:01/b1 1:40/b2 2-ann 2:01/b3")])
  expected = """
    Session 1: account ann
      2027-01-04T09:00:01Z for 0s, 1 page view
      entry /a
      exit  /a
      1 page view on pc: signed in since 2027-01-04T09:00:00Z

    Session 2: account bob
      2027-01-04T09:01:01Z for 1m0s, 3 page views
      entry /b1
      exit  /b3
      3 page views on pc: signed in since 2027-01-04T09:01:00Z

    4 page views in 2 sessions, and 0 page views by robots

    """
  with_tool(() => expect run_command("", input: input) == CommandResult { stdout: expected })
}

test "a late sign-out claims no landing page, and cuts no anonymous session" with scenarios {
  input = json_lines([on_cookie("pc", "0+ann 1+bob 1:01/b 1:30-bob 2:30/news 3:20-ann 3:21/jobs")])
  expected = """
    Session 1: account bob
      2027-01-04T09:01:01Z for 0s, 1 page view
      entry /b
      exit  /b
      1 page view on pc: signed in since 2027-01-04T09:01:00Z

    Session 2: anonymous
      2027-01-04T09:02:30Z for 51s, 2 page views
      entry /news
      exit  /jobs
      2 page views on pc: after a sign-out

    3 page views in 2 sessions, and 0 page views by robots

    """
  with_tool(() => expect run_command("", input: input) == CommandResult { stdout: expected })
}

test "a second sign-out takes none of a guest's browsing" with scenarios {
  input = json_lines([on_cookie("pc", "0+ann 0:10/orders 0:30-ann 150/news 151-ann 152/jobs")])
  expected = """
    Session 1: account ann
      2027-01-04T09:00:10Z for 0s, 1 page view
      entry /orders
      exit  /orders
      1 page view on pc: signed in since 2027-01-04T09:00:00Z

    Session 2: anonymous
      2027-01-04T11:30:00Z for 2m0s, 2 page views
      entry /news
      exit  /jobs
      2 page views on pc: after a sign-out

    3 page views in 2 sessions, and 0 page views by robots

    """
  with_tool(() => expect run_command("", input: input) == CommandResult { stdout: expected })
}

test "a repeat sign-out has no landing page, even with no sign-in in the log" with scenarios {
  input = json_lines([
    on_cookie("pc", "0+ann 0:10/a 0:30-ann 0:34-ann 0:35/bye 0:36/b"),
    on_cookie("phone", "1:40/c 1:50-ann 1:51/bye 3:20/d 5-ann 5:01/e"),
  ])
  expected = """
    Session 1: account ann
      2027-01-04T09:00:10Z for 1m41s, 4 page views
      entry /a
      exit  /bye
      1 page view on pc: signed in since 2027-01-04T09:00:00Z
      1 page view on pc: just after the sign-out at 2027-01-04T09:00:30Z
      1 page view on phone: same sitting as the later sign-out at 2027-01-04T09:01:50Z
      1 page view on phone: just after the sign-out at 2027-01-04T09:01:50Z

    Session 2: anonymous
      2027-01-04T09:00:36Z for 0s, 1 page view
      entry /b
      exit  /b
      1 page view on pc: after a sign-out

    Session 3: anonymous
      2027-01-04T09:03:20Z for 1m41s, 2 page views
      entry /d
      exit  /e
      2 page views on phone: after a sign-out

    7 page views in 3 sessions, and 0 page views by robots

    """
  with_tool(() => expect run_command("", input: input) == CommandResult { stdout: expected })
}

test "a sign-in at the first sign-out's instant prevents a repeat, but not one at the second's"
    with scenarios {
  input = json_lines([
    on_cookie("pc", "0+ann 1-ann 1+ann 1:10/a 2-ann 2:01/bye 3:20/b"),
    on_cookie("tab", "15+bob 15:30-bob 16:40/c 17:40-bob 17:40+bob 17:50/d"),
  ])
  expected = """
    Session 1: account ann
      2027-01-04T09:01:10Z for 51s, 2 page views
      entry /a
      exit  /bye
      1 page view on pc: signed in since 2027-01-04T09:01:00Z
      1 page view on pc: just after the sign-out at 2027-01-04T09:02:00Z

    Session 2: anonymous
      2027-01-04T09:03:20Z for 0s, 1 page view
      entry /b
      exit  /b
      1 page view on pc: after a sign-out

    Session 3: account bob
      2027-01-04T09:16:40Z for 1m10s, 2 page views
      entry /c
      exit  /d
      1 page view on tab: same sitting as the later sign-in at 2027-01-04T09:17:40Z
      1 page view on tab: signed in since 2027-01-04T09:17:40Z

    5 page views in 3 sessions, and 0 page views by robots

    """
  with_tool(() => expect run_command("", input: input) == CommandResult { stdout: expected })
}

test "a repeat sign-out doesn't take the entry page of the next person's visit" with scenarios {
  input = json_lines([
    on_cookie("pc", "0+ann 0:10/orders 0:30-ann 150/shoes 151-ann 152+bob 152:10/cart 154/paid"),
  ])
  expected = printed_table("page", [
    "/orders 1 1 0 1 0 1 1 0 1 0 0 0",
    "/shoes 1 1 0 0 240 0 1 0 1 0 0 0",
    "/cart 0 0 0 0 - 0 1 0 0 0 0 0",
    "/paid 0 0 0 0 - 1 1 0 0 0 0 0",
    "total 2 2 0 1 120 2 4 0 2 0 0 0",
  ])
  with_tool(() => expect run_command("--by page", input: input) == expected)
}

test "an empty log has no sessions" with scenarios {
  with_tool(() => {
    expect run_command("")
      == CommandResult { stdout: "0 page views in 0 sessions, and 0 page views by robots\n" }
  })
}

test "a page's name can't control the terminal" with scenarios {
  line = `{"type":"view","time":"2027-01-04T09:00:00.25Z","cookie":"c\n","page":"/\u001b[2J"}`
  with_tool(() => {
    expect run_command("", input: line).stdout.starts_with("""
      Session 1: anonymous
        2027-01-04T09:00:00.25Z for 0s, 1 page view
        entry /\u{fffd}[2J
        exit  /\u{fffd}[2J
        1 page view on c\u{fffd}: nobody signed in
      """)
  })
}

test "an account or a robot can't control the terminal, and --json keeps its name" with scenarios {
  input = json_lines([
    on_cookie("laptop", "0/ 1+a\u{1b}nn 2/cart"),
    on_cookie("b\rot", polling("/up", 10)),
  ])
  with_tool(() => {
    text = run_command("", input: input).stdout
    expect text.starts_with("Session 1: account a\u{fffd}nn\n")
    expect text.contains("\nRobot 1: cookie b\u{fffd}ot\n")

    lines = run_command("--json", input: input).stdout
    expect lines.contains(`"account":"a\u001bnn"`) and lines.contains(`"cookie":"b\rot"`)
  })
}

test "ten regular views are a robot's, unless --robot-run says otherwise" with scenarios {
  nine = json_lines([on_cookie("bot", polling("/up", 9))])
  ten = json_lines([on_cookie("bot", polling("/up", 10))])
  with_tool(() => {
    expect run_command("", input: ten).stdout == """
      Robot 1: cookie bot
        2027-01-04T09:00:00Z for 9m0s, 10 page views

      0 page views in 0 sessions, and 10 page views by robots

      """
    expect run_command("", input: nine).stdout.starts_with("Session 1")
    expect run_command("--robot-run 9", input: nine).stdout.starts_with("Robot 1")
    expect run_command("--robot-run 2").exit_code == 2
  })
}

test "the summary adds up all of the robots" with scenarios {
  input =
    json_lines([on_cookie("bot", polling("/up", 10)), on_cookie("spider", polling("/up", 12))])
  with_tool(() => {
    expect run_command("", input: input).stdout
      .ends_with("\n0 page views in 0 sessions, and 22 page views by robots\n")
  })
}

test "--json gives a session's views, each with its reason" with scenarios {
  expected = [
    `{"type":"session","account":"ann","start":"2027-01-04T09:00:00Z","duration_seconds":120,`,
    `"entry_page":"/","exit_page":"/cart","views":[`,
    `{"time":"2027-01-04T09:00:00Z","cookie":"laptop","page":"/",`,
    `"reason":"before_sign_in","evidence_time":"2027-01-04T09:01:00Z"},`,
    `{"time":"2027-01-04T09:02:00Z","cookie":"laptop","page":"/cart",`,
    `"reason":"signed_in","evidence_time":"2027-01-04T09:01:00Z"}]}`,
  ].join("")
  with_tool(() => {
    expect run_command("laptop --json") == CommandResult { stdout: "{expected}\n" }
  })
}

test "--json gives anonymous sessions and robots" with scenarios {
  input = json_lines([on_cookie("bot", polling("/up", 3)), one_view("2027-01-04T10:00:00.5Z", "c")])
  session = [
    `{"type":"session","account":null,"start":"2027-01-04T10:00:00.5Z","duration_seconds":0,`,
    `"entry_page":"/","exit_page":"/","views":[{"time":"2027-01-04T10:00:00.5Z","cookie":"c",`,
    `"page":"/","reason":"no_sign_in","evidence_time":null}]}`,
  ].join("")
  robot = [
    `{"type":"robot","cookie":"bot","start":"2027-01-04T09:00:00Z","duration_seconds":120,`,
    `"views":[{"time":"2027-01-04T09:00:00Z","page":"/up"},`,
    `{"time":"2027-01-04T09:01:00Z","page":"/up"},{"time":"2027-01-04T09:02:00Z","page":"/up"}]}`,
  ].join("")
  with_tool(() => {
    expect run_command("--json --robot-run 3", input: input)
      == CommandResult { stdout: "{session}\n{robot}\n" }
  })
}

test "the README shows what the sample gives" with scenarios {
  options = each("", "--by day", "--by page")
  with_tool(() => {
    shown = "```\n{run_command(options, input: sample).stdout}```"
    expect readme.contains(shown)
  })
}
