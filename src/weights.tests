import ./samples { known }
import ./shares { Share }

fn weight_for(ours: Int?, best: Int) -> F64 {
  weight(ours.map(points => Fraction.of(points)), Fraction.of(best)).to_float()
}

test "a task's weight stays from a half to one" {
  expect weight_for(5, 20) == 0.875
  expect weight_for(-3, 20) == 1.0 and weight_for(-3, -1) == 1.0 and weight_for(0, 0) == 1.0
  expect weight_for(none, 20) == 0.75

  // A group of inseparable robots can outscore all the known shares, if there are any.
  expect weight_for(20, 20) == 0.5 and weight_for(50, 20) == 0.5 and weight_for(1, 0) == 0.5
}

test "the best share adds up the largest, and a negative or missing one counts as zero" {
  cargo: [Share] = [known(5), known(-4), :inseparable, known(7), :not_played, known(5), known(0)]
  by_robot = Map.of_pairs(List.filled_by(7, i => (Robot(i + 1), List.filled(1, cargo[i]))))
  estimates = Shares { by_robot, by_group: Map(), tangles: [] }
  expect List.filled_by(7, i => best_share(estimates, 0, i + 1).to_float())
    == [7.0, 12.0, 17.0, 17.0, 17.0, 17.0, 17.0]
}
