# Each Robot's Real Share

At a school robotics contest, only a group's score is published. `real-share` fetches the official
results and your scouts' notes, and solves by least squares for each robot's points in each task. It
prints a shortlist of partners for your robot, the robots worth watching again, and the notes that
may name the wrong match or robot.

## Running it
`stet build` writes the program to tmp/main. To try it, serve the made-up event in demo/:

    python3 -m http.server 8000 --bind 127.0.0.1 --directory demo

Then, in another terminal:

    export RESULTS_URL=http://127.0.0.1:8000 SCOUTING_URL=http://127.0.0.1:8000
    tmp/main spring --team 254 --top 4

Part of what it prints is:

    Partners for 254
      Rank  Robot        Fit  Evidence      auto      cargo      climb
         1   1678  26.9 ±1.5      thin  9.7 ±1.2  15.0 ±1.2  12.0 ±1.0
         2    971  25.3 ±1.0      fair  7.9 ±0.8   5.3 ±0.9  16.8 ±0.6
         3    148  25.2 ±1.1      fair  6.8 ±0.9   9.4 ±0.9  15.5 ±0.7
         4   2056  25.1 ±1.0      fair  7.7 ±0.8  21.1 ±0.8   8.5 ±0.6
      Fit counts auto at 81%, cargo at 50% and climb at 97%.

    Worth watching again
      1678 (next in match 14): no usable notes
      7101 (next in match 17): inseparable in auto, cargo and climb; played only 1 match; no usable notes

    Notes to check, which weren't used
      Match 2, robot 1687, by Cy: that robot isn't in that match. Was it robot 1678?
      Match 9, robot 1678, by Cy: that robot isn't in that match. Was it match 8?

*Fit* adds up a robot's points per match. A task counts in full if your robot scores nothing in it,
and down to half if yours is the best at it. ± is one standard error. Take it as a rough guide, since
it treats all of a task's scores and observations as independent and equally noisy.

`--no-notes` does without the scouting server. RESULTS_TOKEN and SCOUTING_TOKEN, if set, are sent as
bearer tokens, which needs https unless the server is on your own machine. The exit code is 1 if the
results are inconsistent or lack a robot you named, 2 for a wrong option or setting, 3 if a server's
answer can't be fetched or read, and 4 if the output is lost.

Redirects aren't followed, so give each server's own address. If an https server's certificate is
self-signed, or comes from your school's own authority, set SSL_CERT_FILE to a PEM file that has that
certificate or its issuer's. Both servers use that one file, so put in it all that they need.

The arithmetic is exact, so its cost grows quickly. With five tasks, 100 robots take half a second,
200 take 6 seconds and 300 take 40.

## Putting notes right
Once you've checked a slip, `--move FROM=TO` puts it right. FROM and TO are each a match number, a
colon and a robot number, and the option may be repeated. To say yes to both of the questions above:

    tmp/main spring --team 254 --top 4 --move 2:1687=2:1678 --move 9:1678=8:1678

Cy's two notes on 1678 now count, so its evidence is fair, and no notes are left to check:

    39 notes used, of 27 appearances. Not used: 0 to check, 1 on replaced plays, 0 awaiting a score.
    2 notes moved.

    Partners for 254
      Rank  Robot        Fit  Evidence      auto      cargo      climb
         1   1678  25.7 ±1.2      fair  9.8 ±1.0  14.3 ±0.9  11.1 ±0.8
         2    971  25.3 ±1.0      fair  7.9 ±0.8   5.4 ±0.9  16.9 ±0.6
         3   2056  25.2 ±1.0      fair  7.7 ±0.8  21.2 ±0.8   8.6 ±0.6
         4    148  25.1 ±1.1      fair  6.8 ±0.9   9.4 ±0.9  15.5 ±0.7
      Fit counts auto at 81%, cargo at 50% and climb at 96%.

Every readable note that names FROM becomes a note on TO, and keeps its scout, play, points and place
in the list. Nothing changes on the server, so give the moves each time.
- Moves go by what the scout wrote, so no note moves twice, and `--move 1:1=1:2 --move 1:2=1:1` swaps
  two teammates' notes. The report gives TO's numbers, so if a move was wrong, change that move.
- A FROM that no note names is fine. One that's given twice, or is its own TO, is a wrong option.
- **A moved note is checked just as any other is.** One that the official results rule out, or that has
  no points, is still unused, and listed to check. One on a replaced play, or on a match with no score
  yet, is only counted. Apart from "N notes moved.", you get the report that mending the notes on the
  server would give.
- **A move can't give a note a play.** So one that names none isn't used if you move it to a replayed
  match, even where the report suggested that match. It has to be mended on the server.

## Picking day
Three options say how picking stands. Each takes robot numbers joined by commas, and may be repeated.
- `--with` names partners that you already have. They and your robot are *your group*.
- Each `--rival` names one group that other teams have formed, which may be a single robot.
- `--skip` names robots that you can't or won't pick.

Only *free* robots are ranked: those that are in no group and aren't skipped. Say that 1678 picks 971
before your first turn, and that 33 has broken down:

    tmp/main spring --team 254 --top 3 --rival 1678,971 --skip 33

The others' fits are as they were, and 1323 moves up to fill the list:

    Partners for 254
      Rank  Robot        Fit    Evidence      auto      cargo      climb
         1    148  25.2 ±1.1        fair  6.8 ±0.9   9.4 ±0.9  15.5 ±0.7
         2   2056  25.1 ±1.0        fair  7.7 ±0.8  21.1 ±0.8   8.5 ±0.6
         3   1323  19.0 ±1.1  close call  2.3 ±0.8   3.5 ±0.9  15.9 ±0.7
      Fit counts auto at 81%, cargo at 50% and climb at 97%.

You pick 148. By your second turn, two more groups have formed:

    tmp/main spring --team 254 --top 3 --with 148 --skip 33 \
      --rival 1678,971 --rival 2056,118 --rival 7101,7102

Your group can climb now, so climbing counts for less, and 846 overtakes 1323:

    Partners for 254 and 148
      Rank  Robot        Fit  Evidence      auto      cargo      climb
         1    846  19.1 ±1.1      fair  4.1 ±1.0  19.6 ±1.0   4.8 ±0.8
         2   1323  15.7 ±1.0      fair  2.3 ±0.8   3.5 ±0.9  15.9 ±0.7
         3    604   6.1 ±0.9      fair  4.7 ±0.8   1.9 ±0.9   2.2 ±0.7
      Fit counts auto at 70%, cargo at 64% and climb at 75%.

    Groups so far
          Group      Total       auto      cargo      climb
        254,148  67.3 ±1.9  10.5 ±1.2  40.2 ±1.2  16.6 ±1.0
       1678,971  66.7 ±2.2  17.7 ±1.4  20.3 ±1.4  28.7 ±1.1
       2056,118  66.6 ±2.0  11.4 ±1.2  46.9 ±1.2   8.3 ±1.0
      7101,7102  36.0 ±3.6   8.0 ±2.2  12.0 ±2.2  16.0 ±1.8

A *group's share* of a task is the total that every best fit gives its robots together. So it's known
for 7101 and 7102, though they're inseparable from each other. Its margin is that of the total itself,
which allows for the robots having played together. A cell has "-" if a member hasn't played, and else
"inseparable" if best fits differ on the total. *Total* adds up the known tasks without weights. It
says "partial" if some are unknown, and is "-" if all are.

With k robots in your group, *best* is the sum of the k largest known shares of a task among all
robots, free or not. A negative or missing one counts as zero. In a fit, the task counts for:

| If your group's share is | It counts for |
|-|-|
| unknown | 75% |
| zero or less | 100% |
| otherwise at least *best* | 50% |
| anything else | 1 − share ÷ (2 × *best*) |

Only free robots and your group's are worth watching again. The rest of the report covers every robot.

## Limits to keep in mind
- **A strong robot that's inseparable can miss the shortlist.** It ranks by its known tasks alone, so
  read "Can't be separated" too.
- **Notes that swap two teammates can go unnoticed.** They still fit their group's score, so both are
  used.
- **Scouts who leave their names blank share one vote.** Only the last of their figures for a
  performance counts, so have everyone give a name.
- **The results can't show whether a match is late, postponed or called off.** So there's one rule: a
  match with no score is *overdue* if one with a higher number has a score, going by the listings that
  stand. A robot's next match is its lowest with no score that isn't overdue. Its lowest overdue one is
  named too, as in "1678 (next in match 14; match 2 has no score)", so ask whether that's still to be
  played. Nothing else in the report changes for an overdue match.

## What the servers send
The formats are this program's own, so a service that sends another needs an adapter.

`GET $RESULTS_URL/events/EVENT/results` has the versions of every match, in any order. A replay has a
higher `play` (1 by default), and a correction to a play has a higher `revision` (0 by default). A
match that's only scheduled has no `score`. `penalty_points` are never included in `tasks`.

    {"tasks": ["cargo", "climb"], "results": [
      {"match": 4, "play": 2, "revision": 1, "groups": [
        {"robots": [254, 118], "score": {"tasks": {"cargo": 24, "climb": 2}, "penalty_points": 5}},
        {"robots": [971, 33], "score": {"tasks": {"cargo": 9, "climb": 16}}}]}]}

A listing with no score may have empty groups, or none, as a final does before anyone knows who's in
it. It's an ordinary scheduled match for the robots that it does list. A scored one with an empty
group is refused.

A server may keep the schedule when it adds the score. Once a listing has a score, those with the same
match, play and revision and no score are ignored. So the scored one says who played, and it isn't
counted as a correction. A higher play or revision takes over even if it has no score, and the match
then counts for nobody until that's scored.

`GET $SCOUTING_URL/events/EVENT/notes` has the notes, oldest first. `tasks` has the points that the
scout saw the robot score, and may leave any out. `play` is needed only if the match was replayed.

    {"notes": [{"scout": "Ana", "match": 4, "play": 2, "robot": 254, "tasks": {"cargo": 15}}]}

## What's proved, and what's tested
These are **proved** of every report. The claims on `run` in src/main.stet join the steps together.

*Results*
- Each match counts once, as the latest correction of its latest replay. Where that's listed both
  with and without a score, a scored listing counts.
- Who was in a replaced play also goes by its latest correction, and by a scored listing if that has one.
- Results are refused as inconsistent only over their list of tasks or a listing that stands. But any
  listing that can't be read, such as one with a negative score, stops the report, even if it was
  corrected or replaced.
- A listing with no score is refused as inconsistent only if it has a robot twice, or differs from
  another with the same match, play and revision.

*Notes*
- A move changes just the notes that name its FROM. They get its TO, and keep their scout, play, points
  and place. No note is lost, copied or moved twice, and the order of the moves makes no difference to
  the notes. The rules below are about the notes as moved.
- A readable note is used just when all of these hold:
  - It's about the play that stands. One that names no play is usable only if there was no replay.
  - Its robot was in that play, and its group has a score.
  - It gives the robot no more than its group scored in any task.
  - It records an official task.
- Every other readable note is set aside, for a reason that's true of it.
- A note that's only counted, as being on a replaced play or awaiting a score, names a robot that was
  in that play. If the server doesn't list a replaced play, the replay's robots stand in for it.
- The used notes on one robot in one match make exactly one appearance, which has no other notes.
- In an appearance, a scout's vote on a task is their last figure for it. The appearance's figure is
  the middle vote, or midway between the middle two. It's unknown just when nobody recorded the task.

*Shares.* A *best fit* is any way of giving the robots points in a task that has the least squared
error. The error counts each standing score once, without penalty points, and each appearance's figure
once (src/evidence.stet).
- A robot that has played is marked inseparable in a task just when two best fits differ on it.
  Otherwise its share is the number that every best fit gives it.
- A group's share is known just when all its robots have played and every best fit gives them the same
  total, and it's then that total.
- `--with`, `--rival` and `--skip` can't change a robot's share.

*The shortlist*
- A robot's Fit is the sum of its known shares, each times its task's weight. The weights follow the
  table under "Picking day", so they're from 50% to 100%, and `--rival` and `--skip` don't change them.
- The ranking has each free robot with a known share exactly once, and no others. It goes by Fit before
  rounding, and a tie goes to the lower number.
- The shortlist is the top of that ranking, and is as long as `--top` asks if there are enough robots.
  It never has a robot that you named in `--team`, `--with`, `--rival` or `--skip`.

*Matches to watch*
- A robot's next match is its lowest with no score that isn't overdue, and its overdue match is its
  lowest that is. Each is found whenever there's one. That the report puts them beside the right robot
  is only tested.

**Where the proofs stop.** They cover runs that reach a report, and don't show that a run will. They
begin after the JSON is decoded, and end before the findings are rounded and laid out as text. They
rely on the claims of Stet's own libraries, such as its big integers.

**Checked on every run:** that each of the solver's divisions leaves no remainder, and that no
fraction gets a denominator below 1. The proofs rely on both, and if one failed, the program would
stop with no report.

**Only tested:**
- the calls to the servers, reading their JSON, and which faults make the results inconsistent
- the messages, and that no token is printed
- reading the options' lists, and refusing a robot that's in a group twice or isn't at the event
- reading and refusing the moves, and the line "N notes moved."
- which names are the same scout's
- all the margins (±), including that `--with`, `--rival` and `--skip` don't change a robot's, and that
  `--rival` and `--skip` don't change a Fit's
- the list under "Can't be separated": that it has every inseparable robot, and its sets and totals
- the Total column of "Groups so far", and the order of its rows
- the Played, Watched and Evidence columns, and "Worth watching again"
- which reason is given for a note that has several, the guesses at what it meant, and finding the
  notes that conflict
- the printed text, including that it shows the proved numbers and marks, and the notes to check

test/reports.py compares every line of the built program's report with a separate exact model
(test/model.py), on 500 drawn contests with replays, corrections, kept schedules, ties and faulty
notes. It also checks that neither the order of the results nor a kept schedule changes the report.
On 250 of them it draws partners, rivals and skipped robots too, and checks that those change no
share or margin, and that rivals and skips change no fit. test/open_matches.py compares 250 with
matches that aren't filled in, and checks that one with no robots changes no share, fit or place.
test/moves.py compares 250 with drawn moves, and checks that their order doesn't change the report, and
that mending those notes on the server gives the same one. test/contests.py compares the shares with
the equations that its contests were made from, and runs an event of 100 robots as it is, with groups,
and with every note moved. test/messages.py checks what's said of faulty servers and settings, and
needs openssl.
