// Lines that are invalid or damaged.
import server/scenarios { CommandResult, run_command }
import ../main { laptop, phone, with_tool }
import ../samples { json_lines, on_cookie }

// The text as Latin-1 has it, with a single byte for each character.
fn latin1(text: Str) -> List<u8> { text.char_list().map(char => u8(Int(char))) }

test "an invalid line stops the run, and is named" with scenarios {
  with_tool(() => {
    expect run_command("laptop bad")
      == CommandResult { exit_code: 1, stderr: "visits: bad, line 2: \"cookie\": is needed\n" }
  })
}

test "an invalid line on standard input is named too" with scenarios {
  with_tool(() => {
    message = "visits: standard input, line 3: \"cookie\": is needed\n"
    expect run_command("", input: "{phone}\n\{\"type\":\"view\"}")
      == CommandResult { exit_code: 1, stderr: message }
  })
}

test "a stand-in for a cookie or an account stops the run" with scenarios {
  (lines, place) = each(
    (
      [
        `{"type":"view","time":"2027-01-04T09:00:00Z","cookie":"-1","page":"/"}`,
        `{"type":"view","time":"2027-01-04T09:00:05Z","cookie":"-","page":"/jobs"}`,
        `{"type":"sign_in","time":"2027-01-04T09:01:00Z","cookie":"-","account":"ann"}`,
      ],
      `line 2: "cookie"`,
    ),
    (
      [
        `{"type":"view","time":"2027-01-04T09:00:00Z","cookie":"pc","page":"/"}`,
        `{"type":"sign_in","time":"2027-01-04T09:00:30Z","cookie":"pc","account":"ann lee"}`,
        `{"type":"sign_in","time":"2027-01-04T09:01:00Z","cookie":"pc","account":" \t"}`,
      ],
      `line 3: "account"`,
    ),
  )
  message = "visits: standard input, {place}: can't be \"-\", or only spaces and tabs\n"
  with_tool(() => {
    expect run_command("", input: lines.join("\n"))
      == CommandResult { exit_code: 1, stderr: message }
  })
}

test "a numeric time is refused, with the form that's needed" with scenarios {
  line = `{"type":"view","time":1799053200,"cookie":"pc","page":"/"}`
  message = "visits: standard input, line 1: \"time\": must be a string in RFC 3339 form, such as 2026-01-02T03:04:05Z\n"
  with_tool(() => {
    expect run_command("", input: line) == CommandResult { exit_code: 1, stderr: message }
  })
}

test "a line with two types is refused, and the field is named" with scenarios {
  line = `{"type":"view","time":"2027-01-04T09:01:00Z","cookie":"pc","page":"/a","NAME":"view"}`
  input = "{json_lines([on_cookie("pc", "0/")])}\n{line.replace("NAME", each("type", `t\u0079pe`))}"
  message = "visits: standard input, line 2: \"type\": appears twice\n"
  with_tool(() => {
    expect run_command("", input: input) == CommandResult { exit_code: 1, stderr: message }
  })
}

test "the message names whichever field is given twice, missing or of the wrong type"
    with scenarios {
  (kind, last) = each(("view", "page"), ("sign_in", "account"), ("sign_out", "account"))
  fields = [("type", kind), ("time", "2027-01-04T09:00:00Z"), ("cookie", "pc"), (last, "x")]
  members = fields.map(((name, value)) => "\"{name}\":\"{value}\"")
  with_tool(
    () => for at, (name, _) in fields {
      start = "visits: standard input, line 1: \"{name}\": "
      for place in 0..=members.size {
        twice = members[..place] + [members[at]] + members[place..]
        expect run_command("", input: "\{{twice.join(",")}}")
          == CommandResult { exit_code: 1, stderr: "{start}appears twice\n" }
      }

      others = members.filter(member => member != members[at]).join(",")
      for wrong in ["", `,"NAME":null`, `,"NAME":1`, `,"NAME":{"a":1,"a":2}`] {
        result = run_command("", input: "\{{others}{wrong.replace("NAME", name)}}")
        expect result.exit_code == 1 and result.stderr.starts_with(start)
      }
    }
  )
}

test "a byte that isn't UTF-8 is ignored with its field, and is U+FFFD in a page" with scenarios {
  input = latin1(
    `{"type":"view","time":"2027-01-04T09:00:00Z","cookie":"pc","page":"/café","agent":"café"}`
  )
  options = each("", "--json", "--by page", "--by page --json", "--by page --merge-pages")
  with_tool(() => {
    result = run_command(options, input: input)
    expect result.exit_code == 0 and result.stdout.contains("/caf\u{fffd}")
    expect result == run_command(options, input: json_lines([on_cookie("pc", "0/caf\u{fffd}")]))
  })
}

test "a byte that isn't UTF-8 in a cookie or an account stops the run" with scenarios {
  (name, place) = each(("laptop", `line 1: "cookie"`), ("ann", `line 2: "account"`))
  message = "visits: standard input, {place}: can't be empty or damaged\n"
  with_tool(() => {
    expect run_command("", input: latin1(laptop.replace(name, "rené")))
      == CommandResult { exit_code: 1, stderr: message }
  })
}

test "a file in UTF-16 is refused" with scenarios {
  little = laptop.bytes.flat_map(byte => concat([[byte], [0]]))
  big = laptop.bytes.flat_map(byte => concat([[0], [byte]]))
  input = each(little, big, concat([[0xff, 0xfe], little]), concat([[0xfe, 0xff], big]))
  with_tool(() => {
    result = run_command("", input: input)
    expect result.exit_code == 1 and result.stdout == ""
    expect result.stderr.starts_with("visits: standard input, line 1: must be JSON")
  })
}
