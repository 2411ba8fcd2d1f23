# Reviews

## 2027-01-09, at bd8b1dd (after `--move`)
**No bug found.** Some behavior that looks deliberate could still hurt a user, and is listed below.

### What I tried
All of it was on the built program, with servers on the loopback address.
- README.md's four demo runs, which print what it shows.
- 800 drawn contests against a separate exact solver. The shares, the groups' totals, their margins
  and "Can't be separated" all agreed. On each, drawn moves and shuffled listings gave the same report
  as mending the notes on the server, but for the "moved" line.
- Moves that chain, repeat a FROM in another spelling, have huge numbers, meet a replay, or land on a
  performance that the same scout has already noted.
- Odd notes among good ones: repeated keys, nulls, fractions, half a surrogate pair, deep nesting,
  control characters and a forged `is_moved`. Also odd task names, event codes, addresses and tokens.
- Servers that fail, redirect, stall, stop short or send over 16 MiB, and a full disk for the output.
- Size. 75 robots with 50 tasks took up to 3.4 s, and 200 robots with 5 tasks took 7.6 s. 111,100
  notes on the wrong robot took 1.6 s, and 200,000 notes on one performance took 0.9 s.

### For the owner to decide
Event C's only task is cargo. Match 1 is robots 1 and 2 (10) against 3 and 4 (20). Match 2 is 1 and 2
(14) against 3 and 4 (22). Match 3 is 5 (9) against 6 (6). Each case has `--team 1` unless it says so.

1. **You can't always say yes to the report's own question.** Add play 2 of match 2, with scores of 12
   and 18. Ana notes 4 for robot 21 in match 2, and names no play. The report asks "Was it robot 1 or
   robot 2?" With `--move 2:21=2:1` it says "0 notes used" and "1 note moved.", and lists her note
   again, now because it "doesn't say which play it saw". The guess takes her to mean the replay, and
   the move doesn't. The ticket says that a moved note is used, so this is part of the open question
   in NOTES.md. Two related cases:
   - Her note on robot 5 in play 2 of match 2, with `--move 2:5=3:5`, gets "there's no such play".
   - Her note on robot 1 in play 1 of match 3, with `--move 3:1=2:1`, leaves the list of notes to check
     as if it were mended. But it's unused, and only counted as "1 on replaced plays".
2. **Saying yes also moves the good notes on that performance.** In match 1, Ana notes 4 for robot 1,
   and Bo notes 13. Only Bo's note is listed, with "Was it match 2, …?" `--move 1:1=2:1` takes Ana's
   along, as the ticket asks, and there's no way to move just Bo's. Robot 1's cargo becomes 8.5, and
   robot 2 falls from second to last. The signs are "2 notes moved." and, here, a conflict in match 2.
3. **Moving an empty note can turn "thin" evidence into "fair".** In place of event C, robot 1 (5)
   plays robot 2 (9, 10 and 11) three times. Ana notes 9 for robot 2 in match 1, and Bo's note on robot
   22 in match 2 has no points. With `--move 2:22=2:2`, robot 2 becomes "fair" and is no longer worth
   watching again, though no figure was added.
4. **One listing that adds nothing to the shares can cost the whole report.**
   - A scheduled match 4 whose groups have no robots yet, as a final might on picking day, exits with
     1 and "match 4 has a group with no robots".
   - A score of -10 exits with 3, even once a correction has mended it. So does a schedule that has
     robot 0 as a placeholder, even once that match is scored.
5. **One note that isn't UTF-8 costs all the notes.** A scout's name in Latin-1 exits with 3, and the
   message doesn't say which note it is. `--no-notes` is the only way to get a report.
6. **A server gets 10 seconds for each try,** which no page says and no option changes. One that takes
   12 seconds to answer is tried three times, and the program exits with 3 after 30 seconds.

The three limits that README.md warns of are as it says, and the owner has already accepted them.
- With `--team 5 --top 1`, robot 6 (6.0) is shortlisted, though 3 and 4 have 21.0 between them.
- Notes of 7 for robot 1 and 3 for robot 2 in match 1 raise no doubt, so a swap would go unseen.
- Notes of 2, 2 and 5 for robot 1 in match 1 give it 2.0 if the scouts have names, and 5.0 if they don't.
