import ./notes { Note }
import ./results { Listing }
import ./samples { event_of, first_play, margin, note, scored }

fn points(shares: Shares, robot: Robot) -> List<F64?> {
  shares.by_robot[robot].map(share => (try share.points()).to_float())
}

fn tangles(shares: Shares) -> List<(Text, List<Robot>, F64?)> {
  shares.tangles.map(one => (copy one.task, copy one.robots, one.total.map(sum => sum.to_float())))
}

fn with_notes(take listings: List<Listing>, usable: [Note]) -> Shares {
  estimate(event_of(listings), appearances.gather(usable))
}

fn from_results(take listings: List<Listing>) -> Shares { with_notes(listings, []) }

// Robots 1, 2 and 3 score 10, 4 and 0 in cargo, and 0, 5 and 15 in climb.
fn triangle(penalties: [u32; 3]) -> List<Listing> {
  [
    first_play(1, [scored([1, 2], 14, 5, penalties[0])]),
    first_play(2, [scored([2, 3], 4, 20, penalties[1])]),
    first_play(3, [scored([1, 3], 10, 15, penalties[2])]),
  ]
}

test "each task is shared out, and penalties go to nobody" (penalties: [u32; 3]) {
  shares = from_results(triangle(penalties))
  expect points(shares, 1) == [10.0, 0.0]
  expect points(shares, 2) == [4.0, 5.0]
  expect points(shares, 3) == [0.0, 15.0]
  expect shares.tangles.is_empty()
}

test "a play that was replaced leaves no trace" (cargo: u32, climb: u32) {
  replays = triangle([0, 0, 0]).map(played => Listing { ..played, play: 2 })
  original = Listing { number: 2, revision: 9, groups: [scored([1, 4], cargo, climb)] }
  expect from_results(replays + [original]) == from_results(replays)
}

test "robots that always play together are marked, and one that's only scheduled hasn't played" {
  shares = from_results([
    first_play(1, [scored([8, 7], 20, 4)]),
    first_play(2, [scored([7, 8], 30, 4)]),
    first_play(3, [Group { robots: [7, 9] }]),
  ])
  expect shares.by_robot[7] == [:inseparable, :inseparable]
  expect shares.by_robot[9] == [:not_played, :not_played]
  expect tangles(shares) == [("cargo", [7, 8], 25.0), ("climb", [7, 8], 4.0)]
}

test "a group's share is known if its total is, and needs every member to have played" {
  event = event_of([
    first_play(1, [scored([7, 8], 20, 4), scored([5, 6], 1, 1)]),
    first_play(2, [scored([7, 8], 30, 4)]),
    first_play(3, [Group { robots: [9] }]),
  ])
  shares = estimate(event, [], [[7, 8, 9], [8, 7], [7, 5]])
  [:known(cargo), :known(climb)] = shares.by_group[[8, 7]] else panic("they played together")
  expect (cargo.points.to_float(), margin(cargo)) == (25.0, 5.0)
  expect (climb.points.to_float(), margin(climb)) == (4.0, 0.0)
  expect shares.by_group[[7, 5]] == [:inseparable, :inseparable]
  expect shares.by_group[[7, 8, 9]] == [:not_played, :not_played]
  expect shares.by_robot == estimate(event, []).by_robot
}

test "the margin is the standard error" {
  shares = from_results([first_play(1, [scored([1], 4, 3)]), first_play(2, [scored([1], 10, 3)])])
  [:known(cargo), :known(climb)] = shares.by_robot[1] else panic("it played alone")
  expect points(shares, 1) == [7.0, 3.0]
  expect (margin(cargo), margin(climb)) == (3.0, 0.0)
}

test "a note separates a pair in just the task that it records" {
  shares = with_notes([first_play(1, [scored([7, 8], 20, 4)])], [note("Ana", 1, 7, cargo: 15)])
  expect points(shares, 7) == [15.0, none]
  expect points(shares, 8) == [5.0, none]
  expect tangles(shares) == [("climb", [7, 8], 4.0)]
}

test "a crowd of scouts who agree counts for no more than one" {
  crowd = List.filled_by(each(2, 3, 10), i => note("Scout {i}", 1, 1, cargo: 3))
  alone = with_notes(triangle([0, 0, 0]), crowd[..1])
  expect with_notes(triangle([0, 0, 0]), crowd) == alone
  expect points(alone, 1) == [7.0, 0.0]
}
