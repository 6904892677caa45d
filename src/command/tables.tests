// The tables that --by day and --by page print.
import server/scenarios { CommandResult, run_command, write_file }
import ../main { with_tool }
import ../samples { bounces_on, json_lines, morning, on_cookie, one_view, polling }
import ./printed_tables { printed_json_table, printed_table }

// Ann uses two devices, Bob takes over one of them, and there's a robot and a stranger.
fn busy_day() -> Text {
  json_lines([
    on_cookie("laptop", "0/ 2/shoes 3+ann 4/cart 20+bob 21/orders 22:01/shoes"),
    on_cookie("phone", "15/mail 15:20+ann 18:30/paid"),
    on_cookie("monitor", polling("/health", 10, first_minute: 60, minutes_apart: 5)),
    on_cookie("tablet", "180/"),
  ])
}

fn dateless(time: Str) -> CommandResult {
  message = "the page view at {time} has a date outside the years 0 to 9999 in this zone"
  CommandResult { exit_code: 1, stderr: "visits: {message}\n" }
}

test "--by page has a row for each page, by most visits and then by name" with scenarios {
  expected = printed_table("page", [
    "/ 2 1 1 1 555 1 2 0 2 0 0 0",
    "/orders 1 1 0 0 61 0 1 0 0 0 0 1",
    "/cart 0 0 0 0 - 0 1 0 0 0 0 0",
    "/health 0 0 0 0 - 0 0 10 1 1 0 0",
    "/mail 0 0 0 0 - 0 1 0 1 0 1 0",
    "/paid 0 0 0 0 - 1 1 0 0 0 0 0",
    "/shoes 0 0 0 0 - 1 2 0 0 0 0 0",
    "total 3 2 1 1 390 3 8 10 4 1 1 1",
  ])
  with_tool(() => expect run_command("--by page", input: busy_day()) == expected)
}

test "a log with no views gives the header and the total" with scenarios {
  input = each("", json_lines([on_cookie("pc", "0+ann")]))
  by = each("day", "page")
  expected = printed_table(by, ["total 0 0 0 0 - 0 0 0 0 0 0 0"])
  with_tool(() => expect run_command("--by {by}", input: input) == expected)
}

test "pages keep their own rows, in the order of their bytes, however they're shown"
    with scenarios {
  pages = ["", "/\t2", "/\n1", "/\u{1b}1", "/A", "/a", "/\u{fffd}1", "/\u{1f600}", "total"]
  shown = ["", "/?2", "/?1", "/?1", "/A", "/a", "/?1", "/\u{1f600}", "total"]
  input = json_lines(pages.reversed().map(page => one_view(morning, "c", page)))
  with_tool(() => {
    lines = run_command("--by page", input: input).stdout.lines()
    expect lines.map(line => line.cut('\t').0.replace("\u{fffd}", "?")).join(" ")
      == "page {shown.join(" ")} total"
    expect lines.all(line => line.count("\t") == 12)
  })
}

test "an invalid line prints no table" with scenarios {
  with_tool(() => expect run_command("--by page laptop bad") == run_command("laptop bad"))
}

test "--by day shows where the difference from the count by cookie went" with scenarios {
  expected = printed_table("day", [
    "2027-01-04 3 2 1 1 390 3 8 10 4 1 1 1",
    "total 3 2 1 1 390 3 8 10 4 1 1 1",
  ])
  with_tool(() => expect run_command("--by day", input: busy_day()) == expected)
}

test "a visit isn't cut at the zone's midnight, and only days with views have rows" with scenarios {
  monday = json_lines([
    one_view("2027-01-02T12:00:00Z", "kiosk"),
    on_cookie("pc", "0/ 9:59/cart", start: "2027-01-04T22:50:00Z"),
  ])
  midnight = "2027-01-04T23:00:00Z"
  tuesday = json_lines([
    on_cookie("pc", "0/pay 0+ann 3420+ann", start: midnight),
    on_cookie("phone", "4+ann 5/paid", start: midnight),
  ])
  expected = printed_table("day", [
    "2027-01-02 1 0 1 1 0 1 1 0 1 0 0 0",
    "2027-01-04 1 1 0 0 900 0 2 0 1 0 0 0",
    "2027-01-05 0 0 0 0 - 1 2 0 1 0 1 0",
    "total 2 1 1 1 450 2 5 0 3 0 1 0",
  ])
  with_tool(() => {
    write_file("mon.jsonl", monday)
    write_file("tue.jsonl", tuesday)
    expect run_command("--by day --zone Europe/Berlin tue.jsonl mon.jsonl") == expected
  })
}

test "a day has one row, even if the clocks go back into it" with scenarios {
  // At a minute past midnight, the clocks went back an hour.
  input = json_lines([on_cookie("c", "0/ 1:30/ 5/", start: "2006-10-29T02:29:00Z")])
  expected = printed_table("day", [
    "2006-10-28 1 0 1 0 300 1 2 0 1 0 0 0",
    "2006-10-29 0 0 0 0 - 0 1 0 0 0 0 0",
    "total 1 0 1 0 300 1 3 0 1 0 0 0",
  ])
  with_tool(() => expect run_command("--by day --zone America/St_Johns", input: input) == expected)
}

test "a wrong --by or --zone is named, before any input is read" with scenarios {
  unknown = "--zone: must be the name of an IANA time zone, such as Europe/Berlin"
  (options, message) = each(
    ("--by week", "--by has to be one of day, page"),
    ("--by day --zone Europe/Atlantis", unknown),
    ("--by day --zone europe/berlin", unknown),
    ("--by day --zone=", unknown),
    ("--zone UTC", "--zone can only be used with --by day"),
    ("--by page --zone UTC", "--zone can only be used with --by day"),
  )
  with_tool(() => {
    result = run_command("{options} bad")
    expect result.exit_code == 2 and result.stdout == ""
    expect result.stderr.contains(message)
  })
}

test "a view whose date in the zone is out of range stops the run" with scenarios {
  (name, time) =
    each(("Asia/Tokyo", "9999-12-31T23:59:59Z"), ("America/New_York", "0000-01-01T00:00:00.5Z"))
  input = json_lines([one_view(morning, "pc"), one_view(time, "pc")])
  with_tool(() => {
    expect run_command("--by day --zone {name}", input: input) == dateless(time)
    expect run_command("--by day", input: input).stdout.contains("\n{time[..10]}\t1\t")
  })
}

test "the earliest view with no date is named, even a robot's, but never a sign" with scenarios {
  start = "9999-12-31T20:00:00Z"
  input = json_lines([on_cookie("a", "0+ann 5/", start), on_cookie("bot", "1/ 2/ 3/", start)])
  with_tool(() => {
    expect run_command("--by day --zone Asia/Tokyo --robot-run 3", input: input)
      == dateless("9999-12-31T20:01:00Z")
  })
}

test "--json gives each day as an object, with a day of 25 hours as one" with scenarios {
  input = json_lines([
    on_cookie("a", "0+ann", start: "2027-11-07T03:00:00Z"),
    one_view("2027-11-07T03:59:59Z", "a"),
    one_view("2027-11-07T04:00:00Z", "b"),
    one_view("2027-11-07T04:00:01.600000Z", "b", "/x"),
    one_view("2027-11-08T04:59:56Z", "a"),
    one_view("2027-11-08T04:59:58.600000Z", "a", "/x"),
    one_view("2027-11-08T05:00:00Z", "c"),
  ])
  expected = printed_json_table("day", [
    "2027-11-06 1 1 0 1 0 1 1 0 1 0 0 0",
    "2027-11-07 2 1 1 0 2 2 4 0 2 0 0 0",
    "2027-11-08 1 0 1 1 0 1 1 0 1 0 0 0",
    "total 4 1 2 2 1 4 6 0 4 0 0 0",
  ])
  with_tool(() => {
    expect run_command("--by day --zone America/New_York --json", input: input) == expected
  })
}

test "--json keeps a page exactly, and has null for no mean" with scenarios {
  input = json_lines([
    on_cookie("k", "0/poll 1/poll 2/poll 2:20/b 12:20/b 12:20/b"),
    on_cookie("x", "59+ann"),
    one_view("2027-01-04T10:00:00Z", "x", "/Z\tz"),
    on_cookie("y", "59:30+ann 60/a"),
  ])
  expected = printed_json_table("page", [
    "/b 2 0 2 1 0 2 3 0 1 0 0 1",
    `/Z\tz 1 1 0 0 0 0 1 0 1 0 0 0`,
    "/a 0 0 0 0 - 1 1 0 1 0 1 0",
    "/poll 0 0 0 0 - 0 0 3 1 1 0 0",
    "total 3 1 2 1 0 3 5 3 4 1 1 1",
  ])
  with_tool(() => {
    expect run_command("--by page --json --pause 10m --robot-run 3", input: input) == expected
  })
}

test "--json gives just the total for a log with no views" with scenarios {
  total = `{"type":"total","visits":0,"accounts":0,"anonymous":0,"bounces":0,"mean_seconds":null,"exits":0,"views":0,"robot_views":0,"by_cookie":0,"less_robots":0,"less_joined":0,"plus_split":0}`
  with_tool(() => expect run_command("--by day --json") == CommandResult { stdout: "{total}\n" })
}

test "a name that a spreadsheet would misread gets an apostrophe, and keeps its place"
    with scenarios {
  input = json_lines(bounces_on(["=1+1", `"x`, "/a=b", "@sum", "-", "+1", "", "'q"]))
  names = ["", `'"x`, "'q", "'+1", "'-", "/a=b", "'=1+1", "'@sum"]
  rows = names.map(name => "{name} 1 0 1 1 0 1 1 0 1 0 0 0").join("\n")
  expected = printed_table("page", [rows, "total 8 0 8 8 0 8 8 0 8 0 0 0"])
  with_tool(() => expect run_command("--by page", input: input) == expected)
}

test "no field of a text table opens a quoted cell or a formula, whatever the pages"
    with scenarios {
  options = each("--by page", "--by page --merge-pages", "--by day")
  start = each("", " ", "'", "\t", "/\t", "/\n", "/\r", "?", "\u{feff}")
  pages = List.filled_by(128, code => "{start}{Char(u8(code))}1")
  with_tool(() => {
    result = run_command(options, input: json_lines(bounces_on(pages.map(page => page[..]))))
    expect result.exit_code == 0
    for line in result.stdout.lines() {
      expect line.count("\t") == 12 and not line.starts_with("-")
      for field in line.split('\t') { expect field.get(0) is not some('"' | '=' | '+' | '@') }
    }
  })
}

test "--json and the ordinary report add no apostrophe" with scenarios {
  input = json_lines(bounces_on(["=1+1", `"x`, ""]))
  expected = printed_json_table("page", [
    " 1 0 1 1 0 1 1 0 1 0 0 0",
    `\"x 1 0 1 1 0 1 1 0 1 0 0 0`,
    "=1+1 1 0 1 1 0 1 1 0 1 0 0 0",
    "total 3 0 3 3 0 3 3 0 3 0 0 0",
  ])
  with_tool(() => {
    expect run_command("--by page --json", input: input) == expected
    expect run_command("", input: input).stdout.contains("  entry =1+1\n  exit  =1+1\n")
  })
}
