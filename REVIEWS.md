# Reviews

## 2027-01-09, at 5bfc46f (a second look, where the review below didn't)
**Two small bugs found.** The first changes shares without warning, and the second is only in messages.

Event C is as in the review below. Each case has `--team 1` unless it says so.

### Bugs
1. **A scout with a Turkish name gets two votes by typing it in another case.** In event C, "İpek" notes
   7 cargo for robot 1 in match 1, and then corrects it to 4 as "ipek".
   - Right: robot 1's cargo is 4.0 and robot 2's is 8.0, as they are for "Ana" and "ana". NOTES.md says
     that a scout's one vote is their last figure, and that "their name's case and outer spaces don't
     matter".
   - The program counts both figures. It gives robot 1 5.5 and robot 2 6.5, whose fit falls from 6.2 to
     4.5, and it lists nothing to check. "Ali" and "ALİ" do the same, and so do "Işık" and "IŞIK".
2. **Users get a programmer's advice that they can't follow, even in the report.** The right message
   says what's wrong in a user's words. The owner called this a fault for event codes, in the ticket at
   7360686. The exit codes are right.

   | Input | What it prints |
   |-|-|
   | The note `{"scout": "Ana", "match": 1, "robot": 1, "tasks": null}` | In the report: "Note 1 in the list can't be read: tasks is null (to read that as empty, give the field an empty default, such as `= []`)." |
   | `null` for `notes`, `results`, `groups` or `robots` | The same advice, on standard error |
   | A results server that answers 301 | "a redirect, which is only followed if Request.max_redirects is set", and not where it leads |
   | `RESULTS_URL=http://results.invalid` with a RESULTS_TOKEN | "pass the address through web.any_plaintext_address first" |
   | An https server with a self-signed certificate | "Set Network.trust for other roots." What does work is setting SSL_CERT_FILE, which no page says. |

### What I tried
All of it was on the built program, with servers on the loopback address.
- Six events of 24 robots, each at eight points in the day, with partners, rivals and skips. Every line
  agreed with test/model.py. Also 150 events made from known skills, to judge the margins (point 5).
- Scouts who correct themselves, 14 pairs of spellings of a name, and saying yes to the guesses.
- Nulls, unknown fields, numbers such as `1e1`, a byte order mark and gzip. Options given twice or with
  huge numbers, and addresses with a path or a query.
- https with trusted, untrusted and misnamed certificates, `Retry-After`, and an output that's closed
  or slowly read. Each token went only to its own server, and none was printed.
- Size. 7,000 matches with 42,000 notes took 0.4 s, and 200 corrections to each of 156 replaced plays
  took 0.6 s. 200 tasks for 12 robots took 0.1 s, and 300 robots took 35 s, about as README.md says.

### For the owner to decide
1. **A guess never names a match that has no score yet, so its only suggestion can be wrong.** On the
   demo event with `--team 254`, Ana watches 971 in match 15, notes 8, 5 and 17, and writes match 14.
   The report asks only "Was it match 13?", and `--move 14:971=13:971` is used with no warning. Without
   the move, it asks "match 13 or match 15?" once match 15 is scored.
2. **Three guesses can read as two.** In event C, Ana notes 11 for robot 1 in match 1. The report asks
   "Was it match 2, robot 3 or robot 4?" It means robot 1 in match 2, or robot 3 or 4 in match 1. But
   the same line begins "Match 1, robot 1", so it invites `--move 1:1=2:3`. That's none of the guesses,
   and it puts robot 3 first with no warning.
3. **A match that never gets a score hides a robot's real next match.** Take the scores off the demo's
   match 2, as if it were called off. With 3 to 13 scored, `--team 254 --top 4` says "1678 (next in
   match 2)", and nothing sends the scouts to match 14.
4. **A close call between regular teammates can be shown as "fair".** Robots 2 and 3 play robot 1 (0)
   six times, and score 24, 16, 24, 16, 24 and 16. Robot 2 is noted at 13 and 11 in matches 1 and 2, and
   robot 3 at 10 and 9 in matches 3 and 4. With `--top 1`, robot 2 is "fair", and neither is worth
   watching again. Their gap is 2.5, and its standard error is 2.8. The program takes that for 2.1, since
   it doesn't allow for their having played together, as "Groups so far" does.
5. **The margins are too narrow when the scouting is good.** README.md calls them a rough guide. With 42
   robots in groups of three, and ten matches each, 69% of the shares were within one margin of the true
   skill with no notes, as they should be. With a correct note on every performance, 52% were.
   And one note can make every margin ±0.0. Robot 1 (5) plays 2 (9), 3 (8) plays 4 (2), and Ana notes 5
   for robot 1. With `--top 1`, robot 3 is then not worth watching again, though it's one point behind
   after one match. Without her note it is.
6. **Teammates' notes can add up to half as much again as the official score, unreported.** Robots 1
   and 2 score 100, and are noted at 100 and 50. Both notes are used, and there's nothing to check. That
   follows the rule in NOTES.md, though a single note of 101 would be ruled out.
7. **Skipping a robot that has dropped out can cost the report.** In event C, match 3 is replayed with
   robot 7 in place of 6. `--skip 6` then exits with 1, and "robot 6 isn't in any match of this event".

## 2027-01-09, at bd8b1dd (after `--move`)
**No bug found.** Some behavior that looks deliberate could still hurt a user, and is listed below.

### What I tried
All of it was on the built program, with servers on the loopback address.
- README.md's four demo runs, which print what it shows.
- 800 drawn contests against a separate exact solver. The shares, the groups' totals, their margins
  and "Can't be separated" all agreed. On each, drawn moves and shuffled listings gave the same report
  as mending the notes on the server, but for the "moved" line.
- Moves that chain, repeat a FROM in another spelling, have huge numbers, meet a replay, or land on a
  performance that the same scout has already noted.
- Odd notes among good ones: repeated keys, nulls, fractions, half a surrogate pair, deep nesting,
  control characters and a forged `is_moved`. Also odd task names, event codes, addresses and tokens.
- Servers that fail, redirect, stall, stop short or send over 16 MiB, and a full disk for the output.
- Size. 75 robots with 50 tasks took up to 3.4 s, and 200 robots with 5 tasks took 7.6 s. 111,100
  notes on the wrong robot took 1.6 s, and 200,000 notes on one performance took 0.9 s.

### For the owner to decide
Event C's only task is cargo. Match 1 is robots 1 and 2 (10) against 3 and 4 (20). Match 2 is 1 and 2
(14) against 3 and 4 (22). Match 3 is 5 (9) against 6 (6). Each case has `--team 1` unless it says so.

1. **You can't always say yes to the report's own question.** Add play 2 of match 2, with scores of 12
   and 18. Ana notes 4 for robot 21 in match 2, and names no play. The report asks "Was it robot 1 or
   robot 2?" With `--move 2:21=2:1` it says "0 notes used" and "1 note moved.", and lists her note
   again, now because it "doesn't say which play it saw". The guess takes her to mean the replay, and
   the move doesn't. The ticket says that a moved note is used, so this is part of the open question
   in NOTES.md. Two related cases:
   - Her note on robot 5 in play 2 of match 2, with `--move 2:5=3:5`, gets "there's no such play".
   - Her note on robot 1 in play 1 of match 3, with `--move 3:1=2:1`, leaves the list of notes to check
     as if it were mended. But it's unused, and only counted as "1 on replaced plays".
2. **Saying yes also moves the good notes on that performance.** In match 1, Ana notes 4 for robot 1,
   and Bo notes 13. Only Bo's note is listed, with "Was it match 2, …?" `--move 1:1=2:1` takes Ana's
   along, as the ticket asks, and there's no way to move just Bo's. Robot 1's cargo becomes 8.5, and
   robot 2 falls from second to last. The signs are "2 notes moved." and, here, a conflict in match 2.
3. **Moving an empty note can turn "thin" evidence into "fair".** In place of event C, robot 1 (5)
   plays robot 2 (9, 10 and 11) three times. Ana notes 9 for robot 2 in match 1, and Bo's note on robot
   22 in match 2 has no points. With `--move 2:22=2:2`, robot 2 becomes "fair" and is no longer worth
   watching again, though no figure was added.
4. **One listing that adds nothing to the shares can cost the whole report.**
   - A scheduled match 4 whose groups have no robots yet, as a final might on picking day, exits with
     1 and "match 4 has a group with no robots".
   - A score of -10 exits with 3, even once a correction has mended it. So does a schedule that has
     robot 0 as a placeholder, even once that match is scored.
5. **One note that isn't UTF-8 costs all the notes.** A scout's name in Latin-1 exits with 3, and the
   message doesn't say which note it is. `--no-notes` is the only way to get a report.
6. **A server gets 10 seconds for each try,** which no page says and no option changes. One that takes
   12 seconds to answer is tried three times, and the program exits with 3 after 30 seconds.

The three limits that README.md warns of are as it says, and the owner has already accepted them.
- With `--team 5 --top 1`, robot 6 (6.0) is shortlisted, though 3 and 4 have 21.0 between them.
- Notes of 7 for robot 1 and 3 for robot 2 in match 1 raise no doubt, so a swap would go unseen.
- Notes of 2, 2 and 5 for robot 1 in match 1 give it 2.0 if the scouts have names, and 5.0 if they don't.
