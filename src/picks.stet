// How picking stands: who is in a group so far, and who is still free to be picked.
import ./results { Event, Robot }

// `our_group` has our own robot first.
pub data Picks { our_group: List<Robot>, skipped: List<Robot> = [] }

pub fn Picks.is_free(self, robot: Robot) -> Bool {
  not @our_group.has(robot) and not @skipped.has(robot)
}

// Whether we were told anything but which robot is ours.
pub fn Picks.have_begun(self) -> Bool { not @skipped.is_empty() }

// Returns a robot that's in no match of the event: ours if it's one, and else the lowest.
pub fn Picks.missing_from(self, event: Event) -> Robot? {
  present = Set.of(event.robots())
  if not present.has(@our_group[0]) { return @our_group[0] }
  @skipped.filter(robot => not present.has(robot)).min()
}

// Robots' numbers joined by commas, as an option takes them.
pub data RobotList { robots: List<Robot> }

pub RobotList is Shown, FromText {
  misfit = "must be robot numbers joined by commas"

  fn text(self) -> Text { @robots.map(robot => "{robot}").join(",") }

  fn read(text: Str) -> RobotList? {
    var robots = List<Robot>()
    for number in text.split(',') { robots.push(try Robot.of(try number.to_int())) }
    RobotList { robots }
  }
}
