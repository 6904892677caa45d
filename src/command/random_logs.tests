// Compares all that the command prints with the slow models, on random logs.
import json
import random
import time { Timestamp }
import server/scenarios { CommandResult, run_command }
import ../events { Events, View }
import ../main { with_tool }
import ../model { Outcome, Placed, expected_outcome }
import ../samples { json_lines, random_log, random_log_of_addresses }
import ../table_model { expected_merged_rows, expected_rows }
import ./printed_tables { printed_table }

// A random log's shuffled lines, some random options, and what the model makes of the two.
data Trial { input: Text, options: Text, pause: Duration, outcome: Outcome }

fn random_trials(seed: u64, draw_log: fn(edit random.Rng) -> Events) -> List<Trial> {
  var rng = random.new(seed), trials = List<Trial>()
  for _ in 0..300 {
    log = draw_log(edit rng)
    (pause, robot_run) = (1m * (1 + rng.below(6)), 3 + rng.below(2))
    var lines: List<Text> = json_lines([log]).lines().map(line => copy line)
    rng.shuffle(edit lines)
    trials.push(Trial {
      input: lines.join("\n"),
      options: "--pause {pause} --robot-run {robot_run}",
      pause,
      outcome: expected_outcome(log, pause, robot_run),
    })
  }

  trials
}

fn quoted(moment: Moment?) -> Text {
  if moment is some(known) { "\"{Timestamp.of(known)}\"" } else { "null" }
}

fn span_json(views: [View]) -> Text {
  seconds = (views[views.size - 1].time - views[0].time).seconds()
  "\"start\":{quoted(views[0].time)},\"duration_seconds\":{seconds}"
}

fn session_json(session: [Placed]) -> Text {
  views = session.map(placed => placed.view)
  items = session.map(
    placed => [
      "\{\"time\":{quoted(placed.view.time)}",
      "\"cookie\":\"{placed.view.cookie}\"",
      "\"page\":\"{placed.view.page}\"",
      "\"reason\":\"{placed.reason}\"",
      "\"evidence_time\":{quoted(placed.evidence_time)}}",
    ].join(",")
  )
  [
    "\{\"type\":\"session\",\"account\":{json.encode(session[0].account)}",
    span_json(views),
    "\"entry_page\":\"{views[0].page}\"",
    "\"exit_page\":\"{views[views.size - 1].page}\"",
    "\"views\":[{items.join(",")}]}\n",
  ].join(",")
}

fn robot_json(views: [View]) -> Text {
  items = views.map(view => "\{\"time\":{quoted(view.time)},\"page\":\"{view.page}\"}")
  [
    "\{\"type\":\"robot\",\"cookie\":\"{views[0].cookie}\"",
    span_json(views),
    "\"views\":[{items.join(",")}]}\n",
  ].join(",")
}

fn headings(outcome: Outcome) -> List<Text> {
  sessions = List.filled_by(outcome.sessions.size, at => {
    account = outcome.sessions[at][0].account
    name: Text = if account is some(id) { "account {id}" } else { "anonymous" }
    "Session {at + 1}: {name}"
  })

  robots = List.filled_by(outcome.robots.size, at => {
    "Robot {at + 1}: cookie {outcome.robots[at][0].cookie}"
  })

  sessions + robots
}

// The proofs begin after the lines are read and end before anything is printed, so this covers
// both.
test "the command prints what the model gives, for shuffled lines" with scenarios {
  set_time_limit(120s)
  with_tool(() => {
    var robot_count = 0
    for trial in random_trials(2, (edit rng) => random_log(edit rng)) {
      Trial { input, options, outcome: expected, .. } = trial
      printed = expected.sessions.map(session => session_json(session))
        + expected.robots.map(views => robot_json(views))
      expect run_command("{options} --json", input: input)
        == CommandResult { stdout: printed.join("") }

      // The text has a heading for each session and robot, and a reason for each view.
      text = run_command(options, input: input).stdout.lines()
      expect text
          .filter(line => line.starts_with("Session") or line.starts_with("Robot"))
          .join("\n")
        == headings(expected).join("\n")
      explained = text
        .filter(line => line.contains(" on "))
        .sum(line => line.trim().cut(' ').0.to_int() else panic("a count"))
      expect explained == expected.sessions.sum(session => session.size)
      robot_count += expected.robots.size
    }

    expect robot_count > 10
  })
}

test "each table is the model's, for shuffled lines on both sides of midnight" with scenarios {
  set_time_limit(120s)
  (grouping, start, offset): (Str, Str, Duration?) = each(
    ("page", "2027-01-04T23:48:00Z", none),
    ("day", "1969-12-31T23:48:00Z", 0s),
    ("day --zone Asia/Kolkata", "2027-01-04T18:18:00Z", 330m),
  )
  with_tool(() => {
    var used_columns = Set<Int>()
    for trial in random_trials(4, (edit rng) => random_log(edit rng, start)) {
      rows = expected_rows(trial.outcome, trial.pause, offset)
      expect run_command("--by {grouping} {trial.options}", input: trial.input)
        == printed_table(grouping.cut(' ').0, rows.map(row => row[..]))

      for column, value in rows[rows.size - 1].words().list() {
        if (value.to_int() else 0) > 0 { used_columns.add(column) }
      }
    }

    expect used_columns.size == 12
  })
}

test "a merged table is the model's for shuffled lines, and keeps the total" with scenarios {
  set_time_limit(120s)
  with_tool(() => {
    var rows_saved = 0
    for trial in random_trials(5, (edit rng) => random_log_of_addresses(edit rng)) {
      rows = expected_merged_rows(trial.outcome, trial.pause)
      merged = run_command("--by page --merge-pages {trial.options}", input: trial.input)
      expect merged == printed_table("page", rows.map(row => row[..]))

      apart = run_command("--by page {trial.options}", input: trial.input)
      expect merged.stdout.lines().last() == apart.stdout.lines().last()
      rows_saved += apart.stdout.count("\n") - merged.stdout.count("\n")
    }

    expect rows_saved > 1000
  })
}
