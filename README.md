# Each Robot's Real Share

`real-share` helps a team choose its partners at a school robotics contest. Robots there play in
changing groups, and only each group's score is published. This command fetches those results and
your scouts' notes, and estimates each robot's *share*: the points that it scores in each task, in an
average match. It prints a shortlist of partners for your robot, the robots that are worth watching
again, and the notes that may name the wrong match or robot.

## Running it
The folder demo/ has a made-up event to try it on. From the top of the project, build the program and
serve that event:

    stet build
    python3 -m http.server 8000 --bind 127.0.0.1 --directory demo

In another terminal, say where the two servers are. Then ask for the four best partners for robot 254,
at the event whose code is `spring`:

    export RESULTS_URL=http://127.0.0.1:8000 SCOUTING_URL=http://127.0.0.1:8000
    tmp/main spring --team 254 --top 4

It prints this report:

    13 matches scored (1 replayed, 1 corrected), with 80 penalty points credited to no robot.
    37 notes used, of 25 appearances. Not used: 2 to check, 1 on replaced plays, 0 awaiting a score.

    Partners for 254
      Rank  Robot        Fit  Evidence      auto      cargo      climb
         1   1678  26.9 ±1.5      thin  9.7 ±1.2  15.0 ±1.2  12.0 ±1.0
         2    971  25.3 ±1.0      fair  7.9 ±0.8   5.3 ±0.9  16.8 ±0.6
         3    148  25.2 ±1.1      fair  6.8 ±0.9   9.4 ±0.9  15.5 ±0.7
         4   2056  25.1 ±1.0      fair  7.7 ±0.8  21.1 ±0.8   8.5 ±0.6
      Fit counts auto at 81%, cargo at 50% and climb at 97%.

    Worth watching again
      1678 (next in match 14): no usable notes
      7101 (next in match 17): inseparable in auto, cargo and climb; played only 1 match; no usable notes
      7102 (next in match 17): inseparable in auto, cargo and climb; played only 1 match; no usable notes

    Each robot's points per match (± one standard error)
      Robot  Played  Watched         auto        cargo        climb
         33       6        3     1.6 ±0.8     8.3 ±0.8     6.0 ±0.7
        118       5        2     3.7 ±0.9    25.7 ±0.9    -0.3 ±0.7
        148       5        2     6.8 ±0.9     9.4 ±0.9    15.5 ±0.7
        254       5        2     3.7 ±0.9    30.8 ±0.9     1.1 ±0.7
        604       6        3     4.7 ±0.8     1.9 ±0.9     2.2 ±0.7
        846       4        2     4.1 ±1.0    19.6 ±1.0     4.8 ±0.8
        971       5        4     7.9 ±0.8     5.3 ±0.9    16.8 ±0.6
       1323       5        3     2.3 ±0.8     3.5 ±0.9    15.9 ±0.7
       1678       4        0     9.7 ±1.2    15.0 ±1.2    12.0 ±1.0
       2056       5        4     7.7 ±0.8    21.1 ±0.8     8.5 ±0.6
       7101       1        0  inseparable  inseparable  inseparable
       7102       1        0  inseparable  inseparable  inseparable

    Can't be separated
      auto: 7101 and 7102 (8.0 between them)
      cargo: 7101 and 7102 (12.0 between them)
      climb: 7101 and 7102 (16.0 between them)

    Notes to check, which weren't used
      Match 2, robot 1687, by Cy: that robot isn't in that match. Was it robot 1678?
      Match 9, robot 1678, by Cy: that robot isn't in that match. Was it match 8?

The report's words mean this:
- A robot is **inseparable** in a task if the data can't tell its points from other robots', so it's
  given no number. Robots 7101 and 7102 have only played together, and nobody watched them.
- **Fit** says how good a partner a robot would be. It adds up the robot's shares, and a task counts in
  full if your robot scores nothing in it, and down to half if yours is the best at it. A fit says
  "partial" if it leaves out a task in which the robot is inseparable.
- **±** gives the margin, which is one standard error. Take it as a rough guide, since it treats all of
  a task's scores and observations as independent and equally noisy.
- A robot's evidence is **thin** if it has an unknown share, it has played fewer than 3 matches or been
  watched in fewer than 2, a task was never recorded for it, or its notes conflict.
- A robot is a **close call** if it could easily be on the other side of the shortlist's cut. That is,
  its fit is within one standard error of the nearest fit on that side. The Evidence column says so
  unless the evidence is thin.
- The evidence is **fair** if it's neither thin nor a close call.

For a real event, set RESULTS_URL and SCOUTING_URL to servers that answer as "What the servers send"
describes. If you have no scouting server, pass `--no-notes`. `tmp/main --help` lists all the options.

If a server needs a bearer token, set RESULTS_TOKEN or SCOUTING_TOKEN. A token needs an https address,
unless the server is on your own machine. Redirects aren't followed, so give each server's own address.
If an https server's certificate is self-signed, or comes from your school's own authority, set
SSL_CERT_FILE to a PEM file that has that certificate or its issuer's. Both servers use that one file,
so put in it all that they need.

The exit code is 1 if the results are inconsistent or lack a robot that you named, 2 for a wrong option
or setting, 3 if a server's answer can't be fetched or read, and 4 if the output is lost.

## How the shares are worked out
Each match counts once, by the latest correction of its latest replay. Points that were awarded for the
opponents' penalties are left out.

A scout's note is used if all of these hold, and is otherwise set aside:
- It's about the play that counts. If the match was replayed, the note has to say which play it saw.
- Its robot was in that play, and the robot's group has a score.
- It gives the robot no more than the whole group scored in any task.
- It records at least one official task.

One robot in one match is a *performance*, and all the used notes on it make one *appearance*. Each
scout has one vote on a task there, which is their last figure. The appearance's figure is the middle
vote, or midway between the middle two. It's unknown if nobody recorded the task.

The shares come from least squares. A *best fit* is any way of giving the robots points in a task that
has the least squared error, where each group's score and each appearance's figure counts once. If
every best fit gives a robot the same number, that's its share, which may be negative. Otherwise it's
inseparable.

The shortlist ranks the robots that have a known share by their fits before rounding, and a tie goes to
the lower number.

## Putting notes right
Once you've checked a slip, `--move FROM=TO` puts it right. FROM and TO are each a match number, a
colon and a robot number, and the option may be repeated. This says yes to both of the questions at the
end of the first report:

    tmp/main spring --team 254 --top 4 --move 2:1687=2:1678 --move 9:1678=8:1678

Cy's two notes on 1678 now count, so its evidence is fair, and no notes are left to check. The report
now begins:

    13 matches scored (1 replayed, 1 corrected), with 80 penalty points credited to no robot.
    39 notes used, of 27 appearances. Not used: 0 to check, 1 on replaced plays, 0 awaiting a score.
    2 notes moved.

    Partners for 254
      Rank  Robot        Fit  Evidence      auto      cargo      climb
         1   1678  25.7 ±1.2      fair  9.8 ±1.0  14.3 ±0.9  11.1 ±0.8
         2    971  25.3 ±1.0      fair  7.9 ±0.8   5.4 ±0.9  16.9 ±0.6
         3   2056  25.2 ±1.0      fair  7.7 ±0.8  21.2 ±0.8   8.6 ±0.6
         4    148  25.1 ±1.1      fair  6.8 ±0.9   9.4 ±0.9  15.5 ±0.7
      Fit counts auto at 81%, cargo at 50% and climb at 96%.

Every readable note that names FROM becomes a note on TO, and keeps its scout, play, points and place
in the list. Nothing changes on the server, so give the moves each time.
- Moves go by what the scout wrote, so no note moves twice, and `--move 1:1=1:2 --move 1:2=1:1` swaps
  two teammates' notes. The report gives TO's numbers, so if a move was wrong, change that move.
- A FROM that no note names is fine. One that's given twice, or is its own TO, is a wrong option.
- **A moved note is checked just as any other is.** One that the official results rule out, or that has
  no points, is still unused, and listed to check. One on a replaced play, or on a match with no score
  yet, is only counted. Apart from "N notes moved.", you get the report that mending the notes on the
  server would give.
- **A move can't give a note a play.** So one that names none isn't used if you move it to a replayed
  match, even where the report suggested that match. It has to be mended on the server.

## Picking day
Three options say how picking stands. Each takes robot numbers joined by commas, and may be repeated.
- `--with` names partners that you already have. They and your robot are *your group*.
- Each `--rival` names one group that other teams have formed, which may be a single robot.
- `--skip` names robots that you can't or won't pick.

Only *free* robots are ranked: those that are in no group and aren't skipped. Say that 1678 picks 971
before your first turn, and that 33 has broken down:

    tmp/main spring --team 254 --top 3 --rival 1678,971 --skip 33

The others' fits are as they were, and 1323 moves up to fill the list. This section of the report is
the shortlist:

    Partners for 254
      Rank  Robot        Fit    Evidence      auto      cargo      climb
         1    148  25.2 ±1.1        fair  6.8 ±0.9   9.4 ±0.9  15.5 ±0.7
         2   2056  25.1 ±1.0        fair  7.7 ±0.8  21.1 ±0.8   8.5 ±0.6
         3   1323  19.0 ±1.1  close call  2.3 ±0.8   3.5 ±0.9  15.9 ±0.7
      Fit counts auto at 81%, cargo at 50% and climb at 97%.

You pick 148. By your second turn, two more groups have formed:

    tmp/main spring --team 254 --top 3 --with 148 --skip 33 \
      --rival 1678,971 --rival 2056,118 --rival 7101,7102

Your group can climb now, so climbing counts for less, and 846 overtakes 1323. The report has these
two sections, among others:

    Partners for 254 and 148
      Rank  Robot        Fit  Evidence      auto      cargo      climb
         1    846  19.1 ±1.1      fair  4.1 ±1.0  19.6 ±1.0   4.8 ±0.8
         2   1323  15.7 ±1.0      fair  2.3 ±0.8   3.5 ±0.9  15.9 ±0.7
         3    604   6.1 ±0.9      fair  4.7 ±0.8   1.9 ±0.9   2.2 ±0.7
      Fit counts auto at 70%, cargo at 64% and climb at 75%.

    Groups so far
          Group      Total       auto      cargo      climb
        254,148  67.3 ±1.9  10.5 ±1.2  40.2 ±1.2  16.6 ±1.0
       1678,971  66.7 ±2.2  17.7 ±1.4  20.3 ±1.4  28.7 ±1.1
       2056,118  66.6 ±2.0  11.4 ±1.2  46.9 ±1.2   8.3 ±1.0
      7101,7102  36.0 ±3.6   8.0 ±2.2  12.0 ±2.2  16.0 ±1.8

A *group's share* of a task is the total that every best fit gives its robots together. So it's known
for 7101 and 7102, though they're inseparable from each other. Its margin is that of the total itself,
which allows for the robots having played together. A cell has "-" if a member hasn't played, and else
"inseparable" if best fits differ on the total. *Total* adds up the known tasks without weights. It
says "partial" if some are unknown, and is "-" if all are.

With k robots in your group, *best* is the sum of the k largest known shares of a task among all
robots, free or not. A negative or missing one counts as zero. In a fit, the task counts for:

| If your group's share is | It counts for |
|-|-|
| unknown | 75% |
| zero or less | 100% |
| otherwise at least *best* | 50% |
| anything else | 1 − share ÷ (2 × *best*) |

Only free robots and your group's are worth watching again. The rest of the report covers every robot.

## Limits to keep in mind
- **A strong robot that's inseparable can miss the shortlist.** It ranks by its known tasks alone, so
  read "Can't be separated" too.
- **Notes that swap two teammates can go unnoticed.** They still fit their group's score, so both are
  used.
- **Scouts who leave their names blank share one vote.** Only the last of their figures for a
  performance counts, so have everyone give a name.
- **The results can't show whether a match is late, postponed or called off.** So there's one rule: a
  match with no score is *overdue* if one with a higher number has a score, once replays and corrections
  are applied. A robot's next match is its lowest with no score that isn't overdue. Its lowest overdue
  one is named too, as in "1678 (next in match 14; match 2 has no score)", so ask whether that's still
  to be played. Nothing else in the report changes for an overdue match.
- **A server gets up to three tries, and has 10 seconds to answer each.** No option changes that. If
  either server still can't be read, there's no report.
- **Filling in an open final takes a higher revision or a score,** if the server keeps the open listing
  too. An open final is one that's listed before its robots are known. With neither, the two listings
  contradict each other, and the results are refused.
- **The arithmetic is exact, so its cost grows quickly.** With five tasks, 100 robots take half a
  second, 200 take 6 seconds and 300 take 40.

## What the servers send
The formats are this program's own, so a service that sends another needs an adapter.

`GET $RESULTS_URL/events/EVENT/results` has one or more *listings* of every match, in any order. A
replay has a higher `play` (1 by default), and a correction to a play has a higher `revision` (0 by
default). The latest listing of a match is the one that *stands*. A listing with no `score` is only a
*schedule*. `penalty_points` are never included in `tasks`.

    {"tasks": ["cargo", "climb"], "results": [
      {"match": 4, "play": 2, "revision": 1, "groups": [
        {"robots": [254, 118], "score": {"tasks": {"cargo": 24, "climb": 2}, "penalty_points": 5}},
        {"robots": [971, 33], "score": {"tasks": {"cargo": 9, "climb": 16}}}]}]}

A listing with no score may have empty groups, or none, as a final does before anyone knows who's in
it. It's an ordinary scheduled match for the robots that it does list. A scored one with an empty
group is refused.

A server may keep the schedule when it adds the score. Once a listing has a score, those with the same
match, play and revision and no score are ignored. So the scored one says who played, and it isn't
counted as a correction. A higher play or revision takes over even if it has no score, and the match
then counts for nobody until that's scored.

The results are refused as inconsistent only over their list of tasks or a listing that stands. But any
listing that can't be read, such as one with a negative score, stops the report, even if it was
corrected or replaced.

`GET $SCOUTING_URL/events/EVENT/notes` has the notes, oldest first. `tasks` has the points that the
scout saw the robot score, and may leave any out. `play` is needed only if the match was replayed.

    {"notes": [{"scout": "Ana", "match": 4, "play": 2, "robot": 254, "tasks": {"cargo": 15}}]}

## What's proved, and what's only tested
A rule that's proved holds for every input, and a test tries only some. The claims on `run` in
src/main.stet join the proofs together, from the servers' decoded JSON to the report's exact figures.

**These are proved:**
- **Results.** Each match counts once, by the listing that stands. A listing that doesn't stand never
  makes the results inconsistent. A schedule does so only if it has a robot twice, or differs from
  another with the same match, play and revision.
- **Notes.** A readable note is used just when it meets the four conditions above, and is otherwise set
  aside for a reason that's true of it. Each performance with used notes makes one appearance, whose
  figure is the median of its scouts' votes.
- **Moves.** A move changes only the match and robot of the notes that name its FROM. No note is lost,
  copied or moved twice, and the order of the moves makes no difference to the notes.
- **Shares.** A robot's or a group's share is known just when its robots have played and every best fit
  agrees on it, and is then that number. `--with`, `--rival` and `--skip` can't change a robot's share.
- **The shortlist.** It has the free robots with the highest fits, in order, and as many as `--top`
  asks for if enough have a known share. Each fit follows the weights under "Picking day".
- **Matches to watch.** A robot's next and overdue matches are found as "Limits to keep in mind" says.

**These are only tested:**
- Calling the servers, reading their JSON and the options, and the messages, which never show a token.
- Which faults in the results or the options are refused.
- Which names are the same scout's, which of a note's several faults is given, the guesses at what it
  meant, and which notes conflict.
- All the margins (±), including that the picking options leave them alone where they should.
- The Played, Watched and Evidence columns, "Worth watching again", "Can't be separated", and the Total
  column and the order of "Groups so far".
- The printed text: its counts, its rounding, and that each proved figure is shown in the right place.

The proofs cover the runs that reach a report, and don't show that a run will. They rely on the claims
of Stet's own libraries, such as its big integers. They also rely on two facts that are **checked on
every run**: the solver's divisions leave no remainder, and no fraction has a denominator below 1. If
either failed, the program would stop with no report.

## Working on it
`stet prove` proves the claims, which are beside the code in src/. `stet test` runs each module's
tests, and those in src/scenes/, which run the whole command against fake servers. With `--scripts`, it
also runs the built program through these scripts in test/:

| Script | What it checks |
|-|-|
| reports.py | Every line of the report agrees with a separate exact model, model.py, on 500 drawn contests and 250 picking days. Neither the listings' order nor a kept schedule changes the report. |
| open_matches.py | The model agrees on 250 contests with matches that aren't filled in. |
| moves.py | The model agrees on 250 contests with moves, and so does mending the notes on the server. |
| contests.py | The shares agree with the equations that its contests were made from, for up to 100 robots. |
| messages.py | Faulty servers and settings are explained in a user's words. It needs openssl. |
| readme.py | The examples on this page print what it shows. |
| run.sh | `--help` works, and a missing or unsafe setting is refused. |

NOTES.md has the rules that must always hold, and the smaller ones that this page leaves out.
