// The table that --merge-pages prints.
import server/scenarios { CommandResult, run_command }
import ../main { with_tool }
import ../samples { bounces_on, json_lines, on_cookie }
import ./printed_tables { printed_json_table, printed_table }

// Ann and a stranger reach two pages by seven addresses.
fn ad_clicks() -> Text {
  json_lines([
    on_cookie("laptop", "0/Shoes?gclid=1 0:30+ann 1/cart 120/shoes?gclid=2 120:30/shoes?page=2"),
    on_cookie("phone", "3:20/shoes/#sizes 3:30+ann 5:01/cart/?step=2"),
    on_cookie("tablet", "60/SHOES"),
  ])
}

test "--merge-pages counts each column over the merged row, and keeps the total" with scenarios {
  total = "total 3 1 1 1 110 3 7 0 4 0 1 0"
  merged = printed_table("page", [
    "/Shoes 3 1 1 1 110 2 5 0 4 0 1 0",
    "/cart 0 0 0 0 - 1 2 0 0 0 0 0",
    total,
  ])
  apart = printed_table("page", [
    "/SHOES 1 0 1 1 0 1 1 0 1 0 0 0",
    "/Shoes?gclid=1 1 1 0 0 301 0 1 0 1 0 0 0",
    "/shoes?gclid=2 1 1 0 0 30 0 1 0 1 0 0 0",
    "/cart 0 0 0 0 - 0 1 0 0 0 0 0",
    "/cart/?step=2 0 0 0 0 - 1 1 0 0 0 0 0",
    "/shoes/#sizes 0 0 0 0 - 0 1 0 1 0 1 0",
    "/shoes?page=2 0 0 0 0 - 1 1 0 0 0 0 0",
    total,
  ])
  with_tool(() => {
    expect run_command("--by page --merge-pages", input: ad_clicks()) == merged
    expect run_command("--by page", input: ad_clicks()) == apart
  })
}

test "a merged row keeps the spelling of its first view's path" with scenarios {
  input = json_lines(bounces_on([
    "/?ad=1",
    "?ad=1",
    "//",
    "",
    "/Sale/WinterBoots/#top?x",
    "/sale/winterboots//?next=/a#b",
    "/sale//winterboots",
  ]))
  expected = printed_table("page", [
    "/ 4 0 4 4 0 4 4 0 4 0 0 0",
    "/Sale/WinterBoots/ 2 0 2 2 0 2 2 0 2 0 0 0",
    "/sale//winterboots 1 0 1 1 0 1 1 0 1 0 0 0",
    "total 7 0 7 7 0 7 7 0 7 0 0 0",
  ])
  with_tool(() => expect run_command("--by page --merge-pages", input: input) == expected)
}

test "--merge-pages decodes nothing, and rows that tie go by their names' bytes" with scenarios {
  input = json_lines(bounces_on(["/é", "/É", "/a", "/%61", "/Z", "/a%3Fb", "/a "]))
  names = ["/%61", "/Z", "/a", "/a␣", "/a%3Fb", "/É", "/é"]
  rows = names.map(name => "{name} 1 0 1 1 0 1 1 0 1 0 0 0").join("\n")
  stdout = printed_table("page", [rows, "total 7 0 7 7 0 7 7 0 7 0 0 0"]).stdout.replace("␣", " ")
  with_tool(() => {
    expect run_command("--by page --merge-pages", input: input) == CommandResult { stdout }
  })
}

test "a robot's view can name a merged row" with scenarios {
  input = json_lines([
    on_cookie("monitor", List.filled_by(10, at => "{at}/Status/?n={at}").join(" ")),
    on_cookie("pc", "16:40/status 17:25/help"),
  ])
  expected = printed_json_table("page", [
    "/Status/ 1 0 1 0 45 0 1 10 2 1 0 0",
    "/help 0 0 0 0 - 1 1 0 0 0 0 0",
    "total 1 0 1 0 45 1 2 10 2 1 0 0",
  ])
  with_tool(() => {
    expect run_command("--by page --merge-pages --json", input: input) == expected
  })
}

test "merging changes no entry or exit, and makes no bounce" with scenarios {
  input = json_lines([on_cookie("pc", "0/Zoo?x=1 0/apes"), on_cookie("tv", "0:10/zoo 0:10/zoo")])
  expected = printed_table("page", [
    "/Zoo 2 0 2 0 0 1 3 0 2 0 0 0",
    "/apes 0 0 0 0 - 1 1 0 0 0 0 0",
    "total 2 0 2 0 0 2 4 0 2 0 0 0",
  ])
  with_tool(() => expect run_command("--by page --merge-pages", input: input) == expected)
}

test "an empty path is named /, and only --json keeps control characters" with scenarios {
  input = json_lines(bounces_on(["#top", "/", "/A\tb?x", "/a\tB/", "/A\nb"]))
  as_json = printed_json_table("page", [
    "/ 2 0 2 2 0 2 2 0 2 0 0 0",
    `/A\tb 2 0 2 2 0 2 2 0 2 0 0 0`,
    `/A\nb 1 0 1 1 0 1 1 0 1 0 0 0`,
    "total 5 0 5 5 0 5 5 0 5 0 0 0",
  ])
  as_text = printed_table("page", [
    "/ 2 0 2 2 0 2 2 0 2 0 0 0",
    "/A\u{fffd}b 2 0 2 2 0 2 2 0 2 0 0 0",
    "/A\u{fffd}b 1 0 1 1 0 1 1 0 1 0 0 0",
    "total 5 0 5 5 0 5 5 0 5 0 0 0",
  ])
  with_tool(() => {
    expect run_command("--by page --merge-pages --json", input: input) == as_json
    expect run_command("--by page --merge-pages", input: input) == as_text
  })
}

test "the home page's merged row is named /, and is ordered by that name" with scenarios {
  input = json_lines(bounces_on(["?ad=1", "/", "+A?x=1", "+a/", "/b"]))
  expected = printed_table("page", [
    "'+A 2 0 2 2 0 2 2 0 2 0 0 0",
    "/ 2 0 2 2 0 2 2 0 2 0 0 0",
    "/b 1 0 1 1 0 1 1 0 1 0 0 0",
    "total 5 0 5 5 0 5 5 0 5 0 0 0",
  ])
  with_tool(() => expect run_command("--by page --merge-pages", input: input) == expected)
}

test "a row's first view goes by time, cookie and whole page, and never by line" with scenarios {
  (first, second, name) = each(
    (on_cookie("b", "0/shoes"), on_cookie("a", "1/SHOES"), "/shoes"),
    (on_cookie("a", "0/shoes"), on_cookie("b", "0/SHOES"), "/shoes"),
    (on_cookie("a", "0/shoes/"), on_cookie("a", "0/shoes?ad=1"), "/shoes/"),
  )
  input = json_lines(each([first, second], [second, first]))
  with_tool(() => {
    lines = run_command("--by page --merge-pages", input: input).stdout.lines()
    expect lines.map(line => line.cut('\t').0).join(" ") == "page {name} total"
  })
}

test "--merge-pages needs --by page, which is checked before any input is read" with scenarios {
  options = each("", "--json", "--by day", "--by day --zone UTC")
  file = each("laptop", "bad")
  with_tool(() => {
    result = run_command("{options} --merge-pages {file}")
    expect result.exit_code == 2 and result.stdout == ""
    expect result.stderr.contains("--merge-pages can only be used with --by page")
  })
}
