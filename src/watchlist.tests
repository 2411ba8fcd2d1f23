import ./notes { Note }
import ./picks { Picks }
import ./results { Group, Listing, Points }
import ./samples { event_of, first_play, note, scored }

// Robots 1 to 4 each play alone three times, and score their usual cargo, give or take 2.
fn solo_matches(usual: [Points; 4]) -> List<Listing> {
  List.filled_by(3, round => {
    groups = List.filled_by(4, i => scored([Robot(i + 1)], usual[i] + Points(2 * round) - 2, 0))
    first_play(round + 1, groups)
  })
}

// Scouts record both tasks for each robot, in its first and last match.
fn thorough_notes(usual: [Points; 4]) -> List<Note> {
  List.filled_by(4, i => note("Ana", 1, i + 1, usual[i] - 2, 0))
    + List.filled_by(4, i => note("Ana", 3, i + 1, usual[i] + 2, 0))
}

fn alone() -> Picks { Picks { our_group: [1] } }

// Robot 1 is ours, and the shortlist has one place.
fn to_watch(
  take matches: List<Listing>,
  scouted: [Note],
  picked: Picks = alone(),
) -> List<(Robot, List<Reason>)> {
  Watchlist.of(Analysis.of(event_of(matches), scouted, picked, 1)).entries
    .map(entry => (entry.robot, entry.reasons))
}

const clear_winner: [Points; 4] = [10, 50, 20, 5]

test "with good evidence and a clear winner, nobody needs watching" {
  expect to_watch(solo_matches(clear_winner), thorough_notes(clear_winner)) == []
}

test "thin evidence matters for the shortlist and for us, but not for a robot that's far behind" {
  expect to_watch(solo_matches(clear_winner), [note("Ana", 1, 2, cargo: 48)])
    == [(2, [:seldom_watched(1), :never_recorded(["climb"])]), (1, [:seldom_watched(0)])]
}

test "both sides of a close call are worth watching" {
  usual: [Points; 4] = [10, 49, 50, 5]
  expect to_watch(solo_matches(usual), thorough_notes(usual))
    == [(3, [:close_call]), (2, [:close_call])]
}

test "a shortlisted robot's evidence is thin if it has gaps, whether or not it's a close call" {
  close: [Points; 4] = [10, 50, 49, 5]
  (usual, scouted, expected) = each<([Points; 4], List<Note>, Evidence)>(
    (clear_winner, thorough_notes(clear_winner), :fair),
    (clear_winner, [], :thin),
    (close, thorough_notes(close), :close_call),
    (close, [], :thin),
  )
  findings = Analysis.of(event_of(solo_matches(usual)), scouted, alone(), 1)
  expect Watchlist.of(findings).evidence[2] == expected
}

test "a close call is judged at the cut among free robots" {
  usual: [Points; 4] = [10, 49, 50, 90]
  expect to_watch(solo_matches(usual), thorough_notes(usual)) == []
  expect to_watch(solo_matches(usual), thorough_notes(usual), Picks { ..alone(), skipped: [4] })
    == [(3, [:close_call]), (2, [:close_call])]
}

test "a robot that's a little further behind is worth watching only if its evidence is thin" {
  usual: [Points; 4] = [10, 48, 50, 5]
  expect to_watch(solo_matches(usual), thorough_notes(usual)) == []
  expect to_watch(solo_matches(usual), thorough_notes(usual).filter(seen => seen.robot != 2))
    == [(2, [:seldom_watched(0)])]
}

test "notes that disagree are a reason to watch again" {
  scouted = thorough_notes(clear_winner) + [note("Bo", 1, 2, 48), note("Cy", 1, 2, 5)]
  expect to_watch(solo_matches(clear_winner), scouted) == [(2, [:doubtful_notes])]
}

test "a robot with an unknown share is always listed, with its next match" {
  later: List<Listing> = [
    first_play(4, [scored([7, 8], 1, 0)]),
    first_play(9, [Group { robots: [7, 9] }]),
    first_play(6, [Group { robots: [7] }]),
  ]
  findings = Analysis.of(
    event_of(solo_matches(clear_winner) + later),
    thorough_notes(clear_winner),
    alone(),
    1,
  )
  tangled: List<Reason> = [:inseparable(["cargo", "climb"]), :few_matches(1), :seldom_watched(0)]
  expect Watchlist.of(findings).entries == [
    Entry { robot: 7, reasons: tangled, due: MatchesDue { next: 6 } },
    Entry { robot: 8, reasons: tangled, due: MatchesDue {} },
    Entry { robot: 9, reasons: [:not_played], due: MatchesDue { next: 9 } },
  ]
}

fn fit_of(take points: Fraction, take variance: Fraction) -> Estimate {
  Estimate { points, variance }
}

test "a gap of exactly one standard error is within it" {
  low = fit_of(Fraction.of(3, 10), Fraction.of(9, 100))
  expect are_within(1, fit_of(Fraction.of(8, 10), Fraction.of(16, 100)), low)
  expect not are_within(1, fit_of(Fraction.of(801, 1000), Fraction.of(16, 100)), low)
}
