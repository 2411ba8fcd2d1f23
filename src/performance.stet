// One robot in one match, which is what a note is about.
import ./results { MatchNumber, Robot }

// As text, it's MATCH:ROBOT.
pub data Performance { match_number: MatchNumber, robot: Robot }

pub Performance is Ordered

pub Performance is Shown, FromText {
  fn text(self) -> Text { "{@match_number}:{@robot}" }

  fn read(text: Str) -> Performance? {
    (match_number, some(robot)) = text.cut(':') else return none
    Performance {
      match_number: try MatchNumber.of(try match_number.to_int()),
      robot: try Robot.of(try robot.to_int()),
    }
  }
}
