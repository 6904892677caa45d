// These tests, and those in command/, run the real main on a simulated machine.
import server/scenarios { CommandResult, run_command }

pub const laptop = """
  \{"type":"view","time":"2027-01-04T09:00:00Z","cookie":"laptop","page":"/"}
  \{"type":"sign_in","time":"2027-01-04T09:01:00Z","cookie":"laptop","account":"ann"}
  \{"type":"view","time":"2027-01-04T09:02:00Z","cookie":"laptop","page":"/cart"}
  """

pub const phone = """
  \{"type":"sign_in","time":"2027-01-04T09:10:00Z","cookie":"phone","account":"ann"}
  \{"type":"view","time":"2027-01-04T09:12:30Z","cookie":"phone","page":"/paid"}
  """

const report = """
  Session 1: account ann
    2027-01-04T09:00:00Z for 12m30s, 3 page views
    entry /
    exit  /paid
    1 page view on laptop: same sitting as the later sign-in at 2027-01-04T09:01:00Z
    1 page view on laptop: signed in since 2027-01-04T09:01:00Z
    1 page view on phone: signed in since 2027-01-04T09:10:00Z

  3 page views in 1 session, and 0 page views by robots

  """

const sample: [u8] = embed "../sample.jsonl"
const readme: [u8] = embed "../README.md"

// Runs a scene on a machine that has the files laptop and phone, and one called bad.
pub fn with_tool(scene: fn()) {
  files = [("laptop", laptop), ("phone", phone), ("bad", "\n\{\"type\":\"view\"}\n")]
  scenarios.run(main, autostart: false, files: files.map(x => (x.0, x.1.bytes)), scene)
}

test "several files are read as one log, and so is standard input" with scenarios {
  with_tool(() => {
    expected = CommandResult { stdout: report }
    expect run_command("laptop phone") == expected
    expect run_command("", input: "{phone}\r\n\r\n{laptop}\n") == expected
  })
}

test "a missing file stops the run" with scenarios {
  name = each("x", "missing.jsonl")
  with_tool(() => {
    expect run_command("laptop {name}")
      == CommandResult { exit_code: 2, stderr: "visits: \"{name}\": no such file or folder\n" }
  })
}

test "the README shows what the sample gives" with scenarios {
  options = each("", "--by day", "--by page")
  with_tool(() => {
    shown = "```\n{run_command(options, input: sample).stdout}```"
    expect readme.contains(shown)
  })
}
