import ./samples { known }
import ./shares { Share }

// The robots are numbered from 1, and robot 1 is ours.
fn shortlist_of(robots: [List<Share>], size: Size = 9) -> Shortlist {
  by_robot = Map.of_pairs(List.filled_by(robots.size, i => (Robot(i + 1), copy robots[i])))
  by_group = Map<List<Robot>, List<Share>>.of_pairs([([1], copy robots[0])])
  Shortlist.of(Shares { by_robot, by_group, tangles: [] }, Picks { our_group: [1] }, size)
}

fn fits(candidates: [Candidate]) -> List<(Robot, F64)> {
  candidates.map(one => (one.robot, one.fit.sum.points.to_float()))
}

test "a robot that does what we can't beats a higher scorer that does what we do" {
  list = shortlist_of([[known(30), known(0)], [known(25), known(0)], [known(0), known(15)]])
  expect list.weights.map(one => one.to_float()) == [0.5, 1.0]
  expect fits(list.chosen) == [(3, 15.0), (2, 12.5)]
}

test "a tie goes to the lower number, even if floats would round the two fits differently" {
  list = shortlist_of([
    [known(2), known(3), known(1)],
    [known(2), known(0), known(3)],
    [known(1), known(3), known(2)],
    [known(3), known(0), known(0)],
  ])
  expect fits(list.chosen) == [(2, 23.0 / 6.0), (3, 23.0 / 6.0), (4, 2.0)]
}

test "a robot is ranked by the shares that are known, and not at all if none are" {
  list = shortlist_of([
    [known(0), known(0)],
    [:inseparable, :inseparable],
    [known(4), :inseparable],
    [:not_played, :not_played],
    [known(1), known(2)],
  ])
  expect list.chosen.map(one => (one.robot, one.fit.is_partial)) == [(3, true), (5, false)]
  expect list.passed_over.is_empty()
}

test "margins add in squares, and one that's unknown makes the whole unknown" {
  list =
    shortlist_of([[known(9), known(0)], [known(2, 6), known(2, 4)], [known(1, none), known(1, 4)]])
  expect list.chosen.map(one => samples.margin(one.fit.sum)) == [5.0, none]
}

type Few = Int where -2 <= it <= 5

test "every other robot is ranked once, the best first, and a tie goes to the lower number" (
  ours: (Few, Few),
  others: List<(Few, Few)>,
  size: Few,
) {
  robots = ([ours] + others).map(((cargo, climb)) => List.filled(1, known(cargo)) + [known(climb)])
  list = shortlist_of(robots, size + 2)
  ranked = fits(list.chosen + list.passed_over)
  expect list.chosen.size == min(size + 2, others.size)
  expect ranked.map(((robot, _)) => Int(robot)).sorted() == List.filled_by(others.size, i => i + 2)
  for i in 1..ranked.size {
    (before, after) = (ranked[i - 1], ranked[i])
    expect before.1 > after.1 or (before.1 == after.1 and before.0 < after.0)
  }
}
