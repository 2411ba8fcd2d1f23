// How a scene sets up the servers, runs the command and reads its report.
import json
import server/scenarios { Behavior, CommandResult, checkpoint, run_command, set_peer_behavior }
import /src/main { with_servers }
import /src/notes { Note }
import /src/results { Published }

pub const usual_command = "spring --team 1"

// Has a server answer with this text, which needn't make sense.
pub fn send(server: Str, body: Str) { set_peer_behavior(server, Behavior { body }) }

pub fn serve(published: Published, scouted: [Note] = []) {
  send("results", json.encode(published))
  send("scouting", "\{\"notes\": {json.encode(copy scouted)}}")
}

pub fn report_with(options: Str) -> Text {
  result = run_command("{usual_command} {options}")
  expect result.exit_code == 0 and result.stderr == ""
  result.stdout
}

// This is a whole scene. The command has to be refused before any server is called.
pub fn expect_wrong_option(command: Str, message: Str) {
  with_servers(() => {
    since = checkpoint()
    expect run_command(command) == CommandResult { exit_code: 2, stderr: "real-share: {message}\n" }
    expect since.outgoing_calls("").is_empty()
  })
}

// Returns a section's lines with single spaces, or none if the report doesn't have it.
pub fn lines_under(title: Str, printed: Str) -> List<Text>? {
  section = try printed.cut_text("\n{title}\n").1
  section.cut_text("\n\n").0.lines().map(line => line.words().list().join(" "))
}

pub fn watch_lines(printed: Str) -> List<Text> {
  lines_under("Worth watching again", printed) else []
}

pub fn robots_to_watch(printed: Str) -> List<Int> {
  watch_lines(printed)
    .map(line => line.cut(' ').0.to_int() else panic("each line begins with a robot"))
}

// Returns what the watch list says of each of these robots' matches, such as "next in match 4".
pub fn matches_due(robots: [Int], printed: Str) -> List<Text> {
  robots.map(robot => {
    rest = printed.cut_text("\n  {robot} (").1 else panic("robot {robot} isn't on the watch list")
    copy rest.cut(')').0
  })
}

pub fn from_the_shares_on(printed: Str) -> Text {
  printed.cut_text("\nEach robot's points").1 else panic("every report has the shares")
}

// Each row has a robot, its matches played and watched, and its shares.
pub fn share_rows(printed: Str) -> List<Text> {
  lines = from_the_shares_on(printed).cut_text("\n\n").0.lines()
  lines[2..].map(line => line.words().list().join(" "))
}
