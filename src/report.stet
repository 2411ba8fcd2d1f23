// The text that the command prints.
import printf
import unicode
import ./analysis { Analysis }
import ./doubts { Doubt }
import ./notes { Flaw, SetAside }
import ./picks { RobotList }
import ./results { Event, MatchesDue, Robot, Tally }
import ./servers { Unreadable }
import ./shares { Estimate, Share, Tangle }
import ./shortlist { Candidate }
import ./slips { Guess }
import ./totals { Total }
import ./watchlist { Entry, Evidence, Reason, Watchlist }

// Rounding first, and adding 0, keeps a small negative number from being shown as -0.0.
fn points_text(points: F64) -> Text { ((points * 10.0).round() / 10.0 + 0.0).to_fixed(1) }

fn estimate_text(estimate: Estimate) -> Text {
  margin = if estimate.variance is some(known) { points_text(known.to_float().sqrt()) } else { "?" }
  "{points_text(estimate.points.to_float())} ±{margin}"
}

fn share_text(share: Share) -> Text {
  match share {
    :known(estimate) => estimate_text(estimate)
    :inseparable => "inseparable"
    :not_played => "-"
  }
}

// Joins words as in "a, b and c".
fn listed(words: [Text], conjunction: Str = "and") -> Text {
  if words.size < 2 { return words.join("") }
  "{words[..words.size - 1].join(", ")} {conjunction} {words[words.size - 1]}"
}

fn numbers(robots: [Robot]) -> Text { listed(robots.map(robot => "{robot}")) }

// Each table has some columns of its own, and then a share for each task.
fn table_lines(headings: [Text], tasks: [Text], take rows: List<List<Text>>) -> List<Text> {
  rows.insert(0, headings + tasks)
  alignments = List.filled(rows[0].size, unicode.Align.right)
  unicode.format_table(rows, alignments).lines().map(line => copy line)
}

fn table_row(cells: [Text], own: [Share]) -> List<Text> {
  cells + own.map(share => share_text(share))
}

// A section with no lines is left out. Names come from the servers, so they're made safe to show.
fn section(title: Str, lines: [Text]) -> Text {
  if lines.is_empty() { return "" }
  var text = "\n{title}\n"
  for line in lines { text.add("  {printf.replace_control_chars(line)}\n") }
  text
}

fn results_summary(event: Event) -> Text {
  Tally { scored, replayed, corrected, penalty_points } = event.tally()
  "{scored.with_noun("match", "matches")} scored ({replayed} replayed, {corrected} corrected), "
    + "with {penalty_points.with_noun("penalty point", "penalty points")} credited to no robot.\n"
}

fn weights_line(findings: Analysis) -> Text {
  parts = List.filled_by(findings.event.tasks.size, task => {
    is_known = findings.shares.by_group[findings.picks.our_group][task] is :known(_)
    percent = (100.0 * findings.shortlist.weights[task].to_float()).to_fixed(0)
    "{findings.event.tasks[task]} at {percent}%{if is_known { "" } else { " (ours is unknown)" }}"
  })

  "Fit counts {listed(parts)}."
}

fn total_text(total: Total) -> Text {
  "{if total.is_partial { "partial " } else { "" }}{estimate_text(total.sum)}"
}

table evidence_text(evidence: Evidence) -> Str {
  :fair       => "fair"
  :thin       => "thin"
  :close_call => "close call"
}

fn shortlist_lines(findings: Analysis, evidence: Map<Robot, Evidence>) -> List<Text> {
  if findings.shortlist.chosen.is_empty() {
    if findings.picks.have_begun() { return ["No free robot's share is known."] }
    return ["No other robot's share is known yet."]
  }

  rows = List.filled_by(findings.shortlist.chosen.size, index => {
    Candidate { robot, fit } = findings.shortlist.chosen[index]
    table_row(
      ["{index + 1}", "{robot}", total_text(fit), evidence_text(evidence[robot])],
      findings.shares.by_robot[robot],
    )
  })

  var lines = table_lines(["Rank", "Robot", "Fit", "Evidence"], findings.event.tasks, rows)
  lines.push(weights_line(findings))
  if findings.shortlist.chosen.any(candidate => candidate.fit.is_partial) {
    lines.push("A partial fit leaves out the inseparable tasks, which could raise or lower it.")
  }

  lines
}

fn group_lines(findings: Analysis) -> List<Text> {
  if not findings.picks.have_groups() { return [] }
  rows = findings.shares.by_group.map((robots, own) => {
    total = totals.unweighted(own).map(known => total_text(known)) else "-"
    table_row(["{RobotList { robots }}", total], own)
  })

  table_lines(["Group", "Total"], findings.event.tasks, rows)
}

fn reason_text(reason: Reason) -> Text {
  match reason {
    :not_played => "hasn't played"
    :inseparable(tasks) => "inseparable in {listed(tasks)}"
    :few_matches(count) => "played only {count.with_noun("match", "matches")}"
    :seldom_watched(0) => "no usable notes"
    :seldom_watched(count) => "watched in only {count.with_noun("match", "matches")}"
    :never_recorded(tasks) => "no notes on {listed(tasks, "or")}"
    :doubtful_notes => "its notes conflict"
    :close_call => "a close call for the shortlist"
  }
}

fn due_text(due: MatchesDue) -> Text {
  match (due.next, due.overdue) {
    (some(next), none) => "next in match {next}"
    (some(next), some(overdue)) => "next in match {next}; match {overdue} has no score"
    (none, some(overdue)) => "match {overdue} has no score"
    (none, none) => "no match scheduled"
  }
}

fn watch_line(entry: Entry) -> Text {
  reasons = entry.reasons.map(reason => reason_text(reason))
  "{entry.robot} ({due_text(entry.due)}): {reasons.join("; ")}"
}

fn share_lines(findings: Analysis) -> List<Text> {
  rows = findings.shares.by_robot.map((robot, own) => {
    (played, watched) = (findings.event.times_played(robot), findings.times_watched(robot))
    table_row(["{robot}", "{played}", "{watched}"], own)
  })

  table_lines(["Robot", "Played", "Watched"], findings.event.tasks, rows)
}

fn tangle_line(tangle: Tangle) -> Text {
  together = if tangle.total is some(total) {
    " ({points_text(total.to_float())} between them)"
  } else {
    ""
  }

  "{tangle.task}: {numbers(tangle.robots)}{together}"
}

fn flaw_text(flaw: Flaw) -> Text {
  match flaw {
    :no_such_match => "there's no such match"
    :no_such_play => "there's no such play of that match"
    :replaced => "that play was replaced"
    :not_scored => "that match has no score yet"
    :robot_absent => "that robot isn't in that match"
    :wrong_play => "that robot is only in another play of that match"
    :unclear_play => "the match was replayed, and the note doesn't say which play it saw"
    :above_score(task) => "that's more {task} than its whole group scored"
    :no_points => "it has no points for any official task"
  }
}

fn guess_text(guess: Guess) -> Text {
  match guess {
    :other_match(number) => "match {number}"
    :other_robot(robot) => "robot {robot}"
  }
}

fn set_aside_line(event: Event, set_aside: SetAside) -> Text? {
  claim (result is none) == (set_aside.flaw is :replaced | :not_scored)

  if set_aside.flaw.pile() is not :to_check { return none }
  reason = flaw_text(set_aside.flaw)
  guesses = slips.guesses(event, set_aside).map(guess => guess_text(guess))
  question = if guesses.is_empty() { "" } else { " Was it {listed(guesses, "or")}?" }
  note = set_aside.note
  "Match {note.match_number}, robot {note.robot}, by {note.scout}: {reason}.{question}"
}

fn unused_note_lines(findings: Analysis, unreadable: [Unreadable]) -> List<Text> {
  findings.review.set_aside.filter_map(set_aside => set_aside_line(findings.event, set_aside))
    + unreadable.map(note => "Note {note.position} in the list can't be read: {note.reason}.")
    + findings.unofficial_tasks.map(task => "Points for \"{task}\": that isn't an official task.")
}

fn doubt_line(doubt: Doubt) -> Text {
  robots = if doubt.robots.size == 1 { "robot" } else { "robots" }
  conflict = match doubt.conflict {
    :notes_differ(low, high) => "the notes on {doubt.task} range from {low} to {high}"
    :wrong_sum(half_points, scored) =>
      "the notes add up to {F64(half_points) / 2.0} {doubt.task}, but the group scored {scored}"
  }

  "Match {doubt.match_number}, {robots} {numbers(doubt.robots)}: {conflict}."
}

fn notes_summary(findings: Analysis, unreadable: [Unreadable]) -> Text {
  review = findings.review
  faulty = review.count_in(:to_check) + unreadable.size
  (replaced, waiting) = (review.count_in(:on_replaced_play), review.count_in(:awaiting_score))
  "{review.usable.size.with_noun("note", "notes")} used, of "
    + "{findings.seen.size.with_noun("appearance", "appearances")}. "
    + "Not used: {faulty} to check, {replaced} on replaced plays, {waiting} awaiting a score.\n"
}

fn moves_summary(moved_count: Int?) -> Text {
  count = moved_count else return ""
  "{count.with_noun("note", "notes")} moved.\n"
}

// `moved_count` is none if no move was asked for.
pub fn render(findings: Analysis, unreadable: [Unreadable], moved_count: Int?) -> Text {
  to_watch = Watchlist.of(findings)
  results_summary(findings.event)
    + notes_summary(findings, unreadable)
    + moves_summary(moved_count)
    + section(
      "Partners for {numbers(findings.picks.our_group)}",
      shortlist_lines(findings, to_watch.evidence),
    )
    + section("Groups so far", group_lines(findings))
    + section("Worth watching again", to_watch.entries.map(entry => watch_line(entry)))
    + section("Each robot's points per match (± one standard error)", share_lines(findings))
    + section("Can't be separated", findings.shares.tangles.map(tangle => tangle_line(tangle)))
    + section("Notes to check, which weren't used", unused_note_lines(findings, unreadable))
    + section("Notes to check, which were used", findings.doubts.map(doubt => doubt_line(doubt)))
}
