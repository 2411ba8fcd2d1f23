// How picking stands: who is in a group so far, and who is still free to be picked.
import ./repeats
import ./results { Event, Robot }

// `our_group` has our own robot first, and `rivals` has the groups that other teams have formed.
pub data Picks { our_group: List<Robot>, rivals: List<List<Robot>> = [], skipped: List<Robot> = [] }

pub fn Picks.groups(self) -> List<List<Robot>> { [copy @our_group] + @rivals }

fn Picks.in_groups(self) -> List<Robot> { @our_group + @rivals.flat_map(group => group) }

pub spec fn Picks.times_grouped(self, robot: Robot) -> Int {
  (@our_group + @rivals.flat_map(group => group)).count(member => member == robot)
}

pub fn Picks.is_free(self, robot: Robot) -> Bool {
  claim result == (@times_grouped(robot) == 0 and not @skipped.has(robot))

  not @our_group.has(robot)
    and not @rivals.any(group => group.has(robot))
    and not @skipped.has(robot)
}

// Whether any robot but ours is in a group.
pub fn Picks.have_groups(self) -> Bool { @our_group.size > 1 or not @rivals.is_empty() }

// Whether we were told anything but which robot is ours.
pub fn Picks.have_begun(self) -> Bool { @have_groups() or not @skipped.is_empty() }

// Returns the lowest robot that was put in groups more than once.
pub fn Picks.repeated(self) -> Robot? {
  claim if result is some(lowest) { @times_grouped(lowest) > 1 }
  claim every robot: Robot {
    if @times_grouped(robot) > 1 { result is some(lowest) and lowest <= robot }
  }

  repeats.lowest(@in_groups())
}

// Returns a robot that's in no match of the event: ours if it's one, and else the lowest.
pub fn Picks.missing_from(self, event: Event) -> Robot? {
  present = Set.of(event.robots())
  if not present.has(@our_group[0]) { return @our_group[0] }
  (@in_groups() + @skipped).filter(robot => not present.has(robot)).min()
}

// Robots' numbers joined by commas, as an option takes them.
pub data RobotList { robots: List<Robot> }

pub RobotList is Shown, FromText {
  misfit = "must be robot numbers joined by commas"

  fn text(self) -> Text { @robots.map(robot => "{robot}").join(",") }

  fn read(text: Str) -> RobotList? {
    var robots = List<Robot>()
    for number in text.split(',') { robots.push(try Robot.of(try number.to_int())) }
    RobotList { robots }
  }
}
