// Writes out the table that a test expects, from rows in a short form.
import server/scenarios { CommandResult }

const columns: List<Text> = [
  "visits", "accounts", "anonymous", "bounces", "mean_seconds", "exits", "views", "robot_views",
  "by_cookie", "less_robots", "less_joined", "plus_split",
]

// Each row is given with a space for each tab.
pub fn printed_table(heading: Str, rows: [Str]) -> CommandResult {
  CommandResult { stdout: "{heading} {columns.join(" ")}\n{rows.join("\n")}\n".replace(" ", "\t") }
}

// The same rows with --json. A name is given as it is between its quotes, with any escapes.
pub fn printed_json_table(kind: Str, rows: [Str]) -> CommandResult {
  var stdout = ""
  for row in rows {
    (name, some(values)) = row.cut(' ') else panic("a name and its values")
    stdout += "\{\"type\":"
    stdout += if name == "total" { `"total"` } else { "\"{kind}\",\"{kind}\":\"{name}\"" }
    for at, value in values.replace("-", "null").words().list() {
      stdout += ",\"{columns[at]}\":{value}"
    }

    stdout += "}\n"
  }

  CommandResult { stdout }
}
