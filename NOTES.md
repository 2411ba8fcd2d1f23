# Notes

## Open questions
None.

## Rules that must always hold
1. A match counts once, by the latest correction of its latest replay. Nothing from a play that was
   replaced counts, and that includes the scouts' notes.
2. No robot gets credit for its opponents' penalties.
3. A robot's or a group's share is shown just when the data settles it, and is then the least-squares
   answer. Any other is marked, and no number is made up for it.
4. However many scouts watch one performance, it counts as one appearance. Each of them has one vote
   on a task in it, in whatever case they type their name.
5. A note that the official results rule out never changes an estimate, and we're told of it.
6. A task that a scout didn't record is unknown, and is never taken for zero.
7. Only free robots are on the shortlist, and none is left off it for one that fits worse. A robot is
   free if it isn't ours, a partner, in a rival group or skipped.
8. The order of the listings never changes the report. Once a listing has a score, nor does adding or
   removing unscored listings with its match, play and revision.
9. Adding a new match with no robots and no score changes no share, fit or place on the shortlist.
10. `--with`, `--rival` and `--skip` never change a robot's share or its margin, and `--rival` and
    `--skip` never change a fit.
11. Apart from the line "N notes moved.", moves in any order give just the report that mending the
    notes that name their FROMs on the server would. So no other note changes, and none is lost or
    copied.
12. No token is ever printed.

## Other rules
*Results*
- Robots and matches go by positive whole numbers, and points are whole and never negative.
- The results are refused if they list no tasks or a task twice, or if a listing that stands makes no
  sense or has a different twin. A twin has the same match, play and revision, and both are scored or
  both unscored. A listing with a score for any of its groups counts as scored here.

*Notes*
- A note that can't be read is reported, and the others are still used, as long as the whole list is
  JSON in UTF-8.
- A note is checked only against its own match, and not against the robot's others.
- A note on a replaced play is only counted, and not listed, if its robot was in that play as last
  corrected or scored. Its points aren't checked. A play that the server doesn't list is taken to
  have had the same robots as the one that stands.
- The outer spaces of a scout's name don't matter. I, İ, ı and i are one letter, so a dot above an i
  never tells names apart, though other accents do.
- A guess at what a note meant changes one number, and has to fit the scores: a match within two or
  with two digits swapped, or a robot with one digit changed, added or dropped, or two swapped.
  Guesses are listed by number, and not by how likely they are. The program never repairs a note on
  its own guess.
- Notes on one performance conflict if they differ by over 3 points and over a third of the larger.
  So do teammates' notes whose sum is that far from their group's score, unless an unwatched teammate
  could make up the rest. Such notes are used, and reported.
- "N notes moved." counts every readable note that names a FROM, whether or not it's then used.

*The shortlist and the watch list*
- If nobody can be ranked, the shortlist says "No free robot's share is known." whenever `--with`,
  `--rival` or `--skip` is given, even if that only skips our own robot.
- A robot with thin evidence is worth watching again if it's in our group, or if it's free and is
  shortlisted, has an unknown share, or is within two standard errors of the shortlist's last place.
  So is any close call. An unknown margin counts as within one standard error, and so within two.

*Options*
- A number in a LIST or a move is read as `--team`'s is, so `01:+21` is the same FROM or TO as `1:21`.
  A LIST has no spaces.
- A robot that's in groups twice, counting `--team`, is a wrong option, and no server is called. If
  there are several, the lowest is named. So is the lowest FROM that's given twice, by match and then
  by robot.
- A robot is at the event if it's in a listing that stands. Of the robots in the options that aren't,
  ours is named if it's one, and else the lowest.
- An EVENT that can't be sent in an address, such as `..` or `%2e%2e`, is a wrong option, and no
  server is called. Any other is sent as it is, percent-encoded.

*Servers and messages*
- The statuses that get another try are 429, 500, 502, 503 and 504. If a server sends over 16 MiB,
  there's no report.
- A message says what's wrong in a user's words, just once, and advises only what a user can do. A null
  is named by its place, as in "results[0].groups is null". A redirect's target isn't shown, since it
  could hold a token. A certificate that has expired, or is for another host, gets its own message,
  since SSL_CERT_FILE wouldn't help.
- After a failed https handshake or an unknown host, Stet's runtime puts a warning of its own before our
  message. It begins "Tls" or "A connect failed", and the program can't turn it off.
