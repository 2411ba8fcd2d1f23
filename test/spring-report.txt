3 matches scored (1 replayed, 1 corrected), with 30 penalty points credited to no robot.

Each robot's points per match (± one standard error)
  Robot  Played        cargo        climb
      1       2      16.0 ±?       0.0 ±?
      2       2       8.0 ±?       2.0 ±?
      3       2       2.0 ±?      15.0 ±?
      7       1  inseparable  inseparable
      8       1  inseparable  inseparable
      9       0            -            -

Can't be separated
  cargo: 7 and 8 (9.0 between them)
  climb: 7 and 8 (6.0 between them)
