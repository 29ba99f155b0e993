// Helpers that run a script's text and return what it prints. Here "; " also ends a command.
import ./cluster { Detail }
import ./driver
import ./script { Line }

pub fn parse_commands(commands: Str) -> List<Line> { script.parse(commands.replace("; ", "\n")) }

pub fn printed_by(commands: Str, detail: Detail = :reports) -> List<Text> {
  var lines = List<Text>()
  driver.run(parse_commands(commands), 0, detail, line => lines.push(line))
  lines
}

// The rest start the script with four lines, which put ann on a, and bo on b.
pub fn printed(commands: Str, detail: Detail = :reports, b_size: Int = 100) -> List<Text> {
  printed_by("node a 100; node b {b_size}; task ann on a; task bo on b; {commands}", detail)
}

// The first line of each node's part of the report.
pub fn headings(commands: Str) -> Text {
  printed(commands).filter_map(line => line.strip_prefix("Node ").map(rest => "{rest}")).join(" | ")
}

// The reason for the first refusal, if bo has created x before these commands.
pub fn refusal(commands: Str) -> Text {
  printed("create x 40 by bo; {commands}")[0].cut_text(" is refused: ").1 else "none"
}
