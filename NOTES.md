# Notes

## Open questions
None.

## Rules that must always hold
1. A match counts once, by the latest correction of its latest replay. Nothing from a play that was
   replaced counts, and that includes the scouts' notes.
2. No robot gets credit for its opponents' penalties.
3. A robot's or a group's share is shown just when the data settles it, and is then the least-squares
   answer. Any other is marked, and no number is made up for it.
4. However many scouts watch one performance, it counts as one appearance. Each of them has one vote
   on a task in it, in whatever case they type their name.
5. A note that the official results rule out never changes an estimate, and we're told of it.
6. A task that a scout didn't record is unknown, and is never taken for zero.
7. Only free robots are on the shortlist, and none is left off it for one that fits worse. A robot is
   free if it isn't ours, a partner, in a rival group or skipped.
8. The order of the listings never changes the report. Once a listing has a score, nor does adding or
   removing unscored listings with its match, play and revision.
9. Adding a new match with no robots and no score changes no share, fit or place on the shortlist.
10. `--with`, `--rival` and `--skip` never change a robot's share or its margin, and `--rival` and
    `--skip` never change a fit.
11. Apart from the line "N notes moved.", moves in any order give just the report that mending the
    notes that name their FROMs on the server would. So no other note changes, and none is lost or
    copied.
12. No token is ever printed.

## Other rules
- Robots and matches go by positive whole numbers, and points are whole and never negative.
- The results are refused if one that stands makes no sense, or has a different twin with the same
  play and revision, both scored or both unscored. A replaced one only has to be well formed, and so
  does a schedule that's ignored for its score. A listing with a score for any of its groups counts
  as scored here. An open listing and a filled-in one are different twins too, so filling one in takes
  a higher revision if the server keeps both.
- A note that can't be read is reported, and the others are still used, as long as the whole list is
  JSON in UTF-8. A note that's ruled out in one task is set aside whole, since it may be about
  another robot.
- A note is checked only against its own match, and not against the robot's others.
- A note on a replayed match that doesn't say which play it saw is set aside.
- A note on a replaced play is only counted, and not listed, if its robot was in that play as last
  corrected or scored. Its points aren't checked. A play that the server doesn't list is taken to
  have had the same robots as the one that stands.
- An appearance has the median of its scouts' figures. A scout has one vote, which is their last
  usable figure, and their name's case and outer spaces don't matter. I, İ, ı and i are one letter, so
  a dot above an i never tells names apart, though other accents do. Notes with a blank name are one
  scout's.
- In the least squares, an appearance weighs the same as a group's score. A share may be negative.
- A guess at what a note meant changes one number, and has to fit the scores: a match within two or
  with two digits swapped, or a robot with one digit changed, added or dropped, or two swapped.
  Guesses are listed by number, and not by how likely they are. The program never repairs a note on
  its own guess. A person mends it, on the scouting server or with `--move`.
- "N notes moved." counts every readable note that names a FROM, whether or not it's then used.
- A number in a move is read as `--team`'s is, so `01:+21` is the same FROM or TO as `1:21`. If several
  FROMs are given twice, the lowest is named, by match and then by robot.
- Notes on one performance conflict if they differ by over 3 points and over a third of the larger.
  So do teammates' notes whose sum is that far from their group's score, unless an unwatched teammate
  could make up the rest. Such notes are used, and reported.
- A robot that's inseparable in some tasks is ranked by the others, and its fit says "partial". One
  with no known share isn't ranked. Fits are compared exactly, and not as they're printed. A tie
  goes to the lower number.
- If our group's share of a task is unknown, that task counts for 75% in a fit.
- A robot that's in groups twice, counting `--team`, is a wrong option, and no server is called. If
  there are several, the lowest is named. Of the robots in the options that aren't at the event, ours
  is named if it's one, and else the lowest.
- A number in a LIST is read as `--team`'s is, and a LIST has no spaces.
- If nobody can be ranked, the shortlist says "No free robot's share is known." whenever `--with`,
  `--rival` or `--skip` is given, even if that only skips our own robot.
- Evidence is thin if a share is unknown, the robot has played under 3 matches or been watched in
  under 2, a task was never recorded for it, or its notes conflict.
- A robot with thin evidence is worth watching again if it's in our group, or if it's free and is
  shortlisted, has an unknown share, or is within two standard errors of the shortlist's last place.
  So is any free robot within one standard error of the nearest free one on the other side of the
  cut, which is a "close call". An unknown margin counts as within both.
- An EVENT that can't be sent in an address, such as `..` or `%2e%2e`, is a wrong option, and no
  server is called. Any other is sent as it is, percent-encoded.
- Each server is tried up to three times. If either can't be read, or sends over 16 MiB, there's no
  report.
- A message says what's wrong in a user's words, just once, and advises only what a user can do. A null
  is named by its place, as in "results[0].groups is null". A redirect's target isn't shown, since it
  could hold a token. A certificate that has expired, or is for another host, gets its own message,
  since SSL_CERT_FILE wouldn't help.
- After a failed https handshake or an unknown host, Stet's runtime puts a warning of its own before our
  message. It begins "Tls" or "A connect failed", and the program can't turn it off.
