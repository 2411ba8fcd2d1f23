3 matches scored (1 replayed, 1 corrected), with 30 penalty points credited to no robot.
7 notes used, of 4 appearances. Not used: 7 to check, 1 on replaced plays, 1 awaiting a score.

Partners for 1
  Rank  Robot                Fit  Evidence        cargo      climb
     1      3          15.1 ±5.0      thin     2.5 ±2.2  13.8 ±4.9
     2      2          12.1 ±5.0      thin     8.5 ±2.2   7.8 ±4.9
     3      7   partial 6.0 ±7.6      thin  inseparable   6.0 ±7.6
     4      8  partial 0.0 ±10.7      thin  inseparable  0.0 ±10.7
  Fit counts cargo at 50% and climb at 100%.
  A partial fit leaves out the inseparable tasks, which could raise or lower it.

Worth watching again
  3 (no match scheduled): played only 2 matches; watched in only 1 match; no notes on cargo; its notes conflict
  2 (no match scheduled): played only 2 matches; watched in only 1 match; no notes on cargo; its notes conflict
  7 (next in match 4): inseparable in cargo; played only 1 match; watched in only 1 match; no notes on cargo
  8 (no match scheduled): inseparable in cargo; played only 1 match; no usable notes
  1 (no match scheduled): played only 2 matches; watched in only 1 match; no notes on climb
  9 (next in match 4): hasn't played

Each robot's points per match (± one standard error)
  Robot  Played  Watched        cargo      climb
      1       2        1    14.5 ±1.7  -2.3 ±6.2
      2       2        1     8.5 ±2.2   7.8 ±4.9
      3       2        1     2.5 ±2.2  13.8 ±4.9
      7       1        1  inseparable   6.0 ±7.6
      8       1        0  inseparable  0.0 ±10.7
      9       0        0            -          -

Can't be separated
  cargo: 7 and 8 (9.0 between them)

Notes to check, which weren't used
  Match 2, robot 1, by Bo: that robot isn't in that match. Was it match 1 or match 3?
  Match 1, robot 2, by Bo: the match was replayed, and the note doesn't say which play it saw.
  Match 2, robot 3, by Cy: that's more cargo than its whole group scored. Was it match 3?
  Match 33, robot 3, by Cy: there's no such match.
  Match 3, robot 3, by Cy: there's no such play of that match.
  Match 3, robot 3, by Di: it has no points for any official task.
  Note 12 in the list can't be read: robot must be a whole number.
  Points for "defense": that isn't an official task.

Notes to check, which were used
  Match 2, robot 3: the notes on climb range from 2 to 15.
  Match 2, robots 2 and 3: the notes add up to 31 climb, but the group scored 17.
