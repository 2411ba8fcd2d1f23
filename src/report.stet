// The text that the command prints.
import printf
import unicode
import ./results { Event }
import ./shares { Estimate, Share, Shares, Tangle }

// Rounding first, and adding 0, keeps a small negative number from being shown as -0.0.
fn points_text(points: F64) -> Text { ((points * 10.0).round() / 10.0 + 0.0).to_fixed(1) }

fn estimate_text(estimate: Estimate) -> Text {
  margin = if estimate.margin is some(known) { points_text(known) } else { "?" }
  "{points_text(estimate.points)} ±{margin}"
}

fn share_text(share: Share) -> Text {
  match share {
    :known(estimate) => estimate_text(estimate)
    :inseparable => "inseparable"
    :not_played => "-"
  }
}

// Joins words as in "a, b and c".
fn listed(words: [Text], conjunction: Str = "and") -> Text {
  if words.size < 2 { return words.join("") }
  "{words[..words.size - 1].join(", ")} {conjunction} {words[words.size - 1]}"
}

fn table_lines(rows: [List<Text>]) -> List<Text> {
  alignments = List.filled(rows[0].size, unicode.Align.right)
  unicode.format_table(rows, alignments).lines().map(line => copy line)
}

// A section with no lines is left out. Names come from the servers, so they're made safe to show.
fn section(title: Str, lines: [Text]) -> Text {
  if lines.is_empty() { return "" }
  var text = "\n{title}\n"
  for line in lines { text.add("  {printf.replace_control_chars(line)}\n") }
  text
}

fn summary(event: Event) -> Text {
  scored = event.matches.values().filter(played => played.is_scored())
  replayed = scored.count(played => played.play > 1)
  corrected = scored.count(played => played.revision > 0)
  penalty_points = scored
    .flat_map(played => played.groups.filter_map(group => group.score))
    .sum(score => Int(score.penalty_points))
  "{scored.size.with_noun("match", "matches")} scored ({replayed} replayed, {corrected} corrected), "
    + "with {penalty_points.with_noun("penalty point", "penalty points")} credited to no robot.\n"
}

fn share_lines(event: Event, estimates: Shares) -> List<Text> {
  var rows: List<List<Text>> = [["Robot", "Played"]]
  rows[0].extend(event.tasks)
  for robot, robot_shares in estimates.by_robot {
    counts: List<Text> = ["{robot}", "{event.times_played(robot)}"]
    rows.push(counts + robot_shares.map(share => share_text(share)))
  }

  table_lines(rows)
}

fn tangle_line(tangle: Tangle) -> Text {
  together = if tangle.total is some(total) { " ({points_text(total)} between them)" } else { "" }
  "{tangle.task}: {listed(tangle.robots.map(robot => "{robot}"))}{together}"
}

pub fn render(event: Event, estimates: Shares) -> Text {
  summary(event)
    + section("Each robot's points per match (± one standard error)", share_lines(event, estimates))
    + section("Can't be separated", estimates.tangles.map(tangle => tangle_line(tangle)))
}
