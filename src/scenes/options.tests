// Options that are refused.
import server/scenarios { CommandResult, run_command }
import /src/main { with_servers }
import /src/results { Listing }
import ./events { cargo_pairs, on_cargo, solo_robots }
import ./helpers { expect_wrong_option, serve, usual_command }

with scenarios

test "an event code that can't go in an address is a wrong option" {
  code = each(`""`, ".", "..", "a/../b", "%2e%2e", "%2E", ".%2e", "a%00", "%c0%ae")
  expect_wrong_option("{code} --team 1", "EVENT: isn't a valid event code (see --help)")
}

test "a malformed or empty list is a wrong option" {
  option = each("--with", "--rival", "--skip")
  list = each("2,,3", "2,", ",2", "0", "2,-3", `""`, `"2, 3"`, "2;3", "two", "99999999999999999999")
  expect_wrong_option(
    "{usual_command} {option} {list}",
    "{option} must be robot numbers joined by commas (see --help)",
  )
}

test "a robot that's in groups twice is a wrong option, and the lowest is named" {
  (options, named) = each(
    ("--with 2 --rival 3,2", 2),
    ("--with 1", 1),
    ("--with 2 --with 2", 2),
    ("--rival 1", 1),
    ("--rival 3,3", 3),
    ("--rival 5,4,90 --rival 90,5,4", 4),
  )
  expect_wrong_option("{usual_command} {options}", "robot {named} is in a group twice")
}

test "a malformed move is a wrong option" {
  move = each(
    "1:21",
    "1:21=1",
    "1:0=1:1",
    "1:21=1:1=1:2",
    "1:21=0:1",
    "1:21=1:-1",
    "1:2:3=1:1",
    ":21=1:1",
    "1:21=",
    `""`,
    `"1:21 = 1:1"`,
    "1:21=1:1,1:2=1:3",
    "1:21=1:99999999999999999999",
  )
  expect_wrong_option(
    "{usual_command} --move {move}",
    "--move must be MATCH:ROBOT=MATCH:ROBOT (see --help)",
  )
}

test "a move whose TO is its FROM is a wrong option" {
  to = each("1:21", "01:+21")
  expect_wrong_option(
    "{usual_command} --move 1:21={to}",
    "--move: TO is the same as FROM (see --help)",
  )
}

test "a FROM that's given twice is a wrong option" {
  second = each("1:21=1:2", "1:21=1:1", "+1:021=1:2 --no-notes")
  expect_wrong_option("{usual_command} --move 1:21=1:1 --move {second}", "1:21 is moved twice")
}

test "a team that isn't at the event is refused" {
  with_servers(() => {
    expect run_command("spring --team 55") == CommandResult {
      exit_code: 1,
      stderr: "real-share: robot 55 isn't in any match of this event\n",
    }
  })
}

test "of the robots that aren't at the event, ours is named, or else the lowest" {
  (options, named) = each(
    ("--team 1 --skip 90,3 --skip 9", 9),
    ("--team 55 --with 9", 55),
    ("--team 1 --with 9,8", 8),
    ("--team 55 --skip 9", 55),
    ("--team 1 --skip 90 --rival 9,3", 9),
  )
  with_servers(() => {
    serve(solo_robots())
    expect run_command("spring {options}") == CommandResult {
      exit_code: 1,
      stderr: "real-share: robot {named} isn't in any match of this event\n",
    }
  })
}

test "a robot that was only in a replaced play isn't at the event" {
  replay = Listing { number: 3, play: 2, groups: [on_cargo([5], 9), on_cargo([7], 6)] }
  with_servers(() => {
    serve(cargo_pairs([replay]))
    expect run_command("{usual_command} --skip 6") == CommandResult {
      exit_code: 1,
      stderr: "real-share: robot 6 isn't in any match of this event\n",
    }
  })
}
