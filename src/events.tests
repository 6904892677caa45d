fn parsed(line: [u8]) -> Events {
  var events = Events {}
  events.add_line(line)
  events
}

const one_minute = Moment.from_seconds(60)

test "a view is read in any time zone, and other fields are ignored" {
  line = `{"time":"1970-01-01T02:01:00+02:00","cookie":"c","page":"/","type":"view","ip":"x"}`
  expect parsed(line) == Events { views: [View { cookie: "c", time: one_minute, page: "/" }] }
}

test "sign-ins and sign-outs are read" {
  (kind, is_in) = each(("sign_in", true), ("sign_out", false))
  line = `{"type":"KIND","time":"1970-01-01T00:01:00Z","cookie":"c","account":"ann"}`
  expect parsed(line.replace("KIND", kind))
    == Events { signs: [Sign { cookie: "c", time: one_minute, is_in, account: "ann" }] }
}

test "a time is kept to the microsecond, from the year 0 to 9999" {
  (time, micros) = each(
    ("1970-01-01T00:00:00.0000019Z", 1),
    ("0000-01-01T00:00:00Z", -62_167_219_200_000_000),
    ("9999-12-31T23:59:59.9999999Z", 253_402_300_799_999_999),
  )
  line = `{"type":"view","time":"TIME","cookie":"c","page":"/"}`
  expect parsed(line.replace("TIME", time)).views[0].time.micros() == micros
}

expect parsed(" \t") == Events {}

test "a line that's wrong is refused, with the field at fault" {
  good = `{"type":"sign_in","time":"2027-01-04T09:00:00Z","cookie":"c1","account":"ann"}`
  (part, replacement, path) = each(
    ("sign_in", "click", "type"),
    ("00Z", "00", "time"),
    ("01-04", "02-30", "time"),
    ("2027-01-04T09:00:00Z", "9999-12-31T23:59:59-01:00", "time"),
    ("2027-01-04T09:00:00Z", "0000-01-01T00:00:00+00:01", "time"),
    ("c1", "", "cookie"),
    ("ann", "", "account"),
    ("ann", `ann\ud800`, "account"),
    ("account", "user", "account"),
    ("sign_in", "view", "page"),
  )
  expect parsed(good.replace(part, replacement)) fails json.Error { path: found, .. }
    and found == path
}

test "a value of the wrong type is explained in a user's terms, and a numeric time by RFC 3339" {
  kind = each("view", "sign_in", "sign_out")
  field = each("type", "time", "cookie", if kind == "view" { "page" } else { "account" })
  numbers = ["0", "1799053200", "1799053200000", "-1", "1.5", "2E9", "1e999"]
  others = ["null", "true", "[1]", `{"time":1}`]

  // The wrong value comes first or last on its line, which may begin with a byte-order mark.
  good = line_with(kind, "", "").replace("\"{field}\"", `"ignored"`)
  rest = good[1..good.size - 1]
  for value in numbers[..] + others {
    wrong = "\"{field}\" : {value}"
    for line in ["\{{wrong},{rest}}", " \{{rest},{wrong}}", "\u{feff}\{{wrong},{rest}}"] {
      expect parsed(line) fails json.Error { path, reason, .. }
        and path == field
        and not "{reason}".contains("time.")
        and "{reason}".contains("RFC 3339") == (field == "time" and numbers.has(value))
    }
  }
}

test "a numeric time is explained even if its name has an escape" {
  expect parsed(`{"type":"view","t\u0069me":12,"cookie":"c","page":"/"}`) fails json.Error {
    reason,
    ..,
  } and "{reason}".contains("RFC 3339")
}

// Every text of up to three of these characters.
fn short_texts() -> List<Text> {
  pieces = ["", "-", " ", "\t", "1", "\n", "\u{a0}"]
  Set.of(pieces.flat_map(a => pieces.flat_map(b => pieces.map(c => "{a}{b}{c}")))).keys()
}

fn line_with(kind: Str, field: Str, value: Str) -> Text {
  var line = json.object().put("type", "{kind}").put("time", one_minute)
  for name in ["cookie", "account", "page"] {
    line = line.put(name, if name == field { "{value}" } else { "x" })
  }

  line.finish()
}

test "a cookie or an account is refused if it names nobody, and is otherwise kept as it is" {
  (kind, field) = each(
    ("view", "cookie"),
    ("sign_in", "cookie"),
    ("sign_in", "account"),
    ("sign_out", "cookie"),
    ("sign_out", "account"),
  )
  for id in short_texts() {
    line = line_with(kind, field, id)
    if id == "-" or id.replace(" ", "").replace("\t", "") == "" {
      expect parsed(line) fails json.Error { path, .. } and path == field
    } else {
      log = parsed(line)
      ids = log.views.map(view => view.cookie)
        + log.signs.map(sign => if field == "cookie" { sign.cookie } else { sign.account })
      expect ids == [id]
    }
  }
}

test "a page may be anything" {
  for page in short_texts() {
    expect parsed(line_with("view", "page", page)).views[0].page == page
  }
}

test "a damaged line adds one event, or fails and adds none" (position: u8, byte: u8) {
  var line = copy `{"type":"view","time":"2027-01-04T09:00:00Z","cookie":"c1","page":"/"}`.bytes
  line[Int(position) % line.size] = byte
  var events = Events {}
  events.add_line(line) catch _ {
    expect events == Events {}
    return
  }

  expect events.views.size == 1
}

// Every run of up to four bytes from the edges of UTF-8's ranges, except those that are valid.
fn damaged_runs() -> List<List<u8>> {
  pieces: List<List<u8>> = [
    [],
    [0x80],
    [0xbf],
    [0xc0],
    [0xc2],
    [0xe0],
    [0xed],
    [0xf0],
    [0xf4],
    [0xff],
  ]
  pairs = pieces.flat_map(a => pieces.map(b => a + b))
  Set.of(pairs.flat_map(a => pairs.map(b => a + b))).keys().filter(run => run.utf8() is none)
}

test "bytes that aren't UTF-8 in an ignored field change nothing" {
  (kind, unused) = each(("view", "account"), ("sign_in", "page"), ("sign_out", "page"))
  field = each(`"agent":"~"`, `"agent":"~\"~\\~\ud83d~x"`, `"~":["~",{"page":"~"}]`, `"type~":1`)
  expected = parsed(line_with(kind, "", ""))
  line = line_with(kind, unused, "~").replace("}", ",{field}}")[1..]
  for run in damaged_runs() {
    expect parsed("\{{field},{line}".bytes.replace("~", run)) == expected
  }
}

test "bytes that aren't UTF-8 never pass for a cookie or an account" {
  (kind, field) = each(("view", "cookie"), ("sign_in", "cookie"), ("sign_out", "account"))
  for run in damaged_runs() {
    line = line_with(kind, field, "a~").bytes.replace("~", run)
    expect parsed(line) fails json.Error { path, .. } and path == field
  }
}

test "each damaged sequence in a page is one U+FFFD, and its neighbors are kept" {
  (run, count): (List<u8>, Size) =
    each(([0xe9], 1), ([0xe9, 0xe8], 2), ([0xf0, 0x9f, 0x98], 1), ([0xed, 0xa0, 0xbd], 3))
  line = line_with("view", "page", "/é~é").bytes.replace("~", run)
  expect parsed(line).views[0].page == "/é{"\u{fffd}".repeat(count)}é"
}

test "a byte that isn't UTF-8 is refused outside a string, or inside an escape" {
  good = line_with("view", "account", "HERE")
  line = each("~", "~{good}", "{good}~", good.replace(`"HERE"`, "~"), good.replace("HERE", `\~`))
  expect parsed(line.bytes.replace("~", [0xe9])) fails json.Error { cause: :not_json, .. }
}
