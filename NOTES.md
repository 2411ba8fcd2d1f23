# Notes

## Open questions
- **Which servers?** SPEC.md names none, so the program defines a small JSON format for each.
  A real service needs an adapter.
- **What does "complement" mean?** Here, a partner's points count for more in the tasks where our
  own robot is weak.
- **When does a replay take over?** Here, as soon as it's listed. Until it's scored, the match
  counts for nobody.
- **Should a doubtful note be repaired?** Here, never. The program says what the scout may have
  meant, and a person mends the note on the scouting server.

## Rules that must always hold
1. A match counts once, by the latest correction of its latest replay. Nothing from a play that was
   replaced counts, and that includes the scouts' notes.
2. No robot gets credit for its opponents' penalties.
3. A robot's share is the least-squares answer. If the data can't separate it from other robots',
   it's marked, and no number is made up for it.
4. However many scouts watch one performance, it counts as one appearance.
5. A note that the official results rule out never changes an estimate, and we're told of it.
6. A task that a scout didn't record is unknown, and is never taken for zero.
7. Our own robot is never on our shortlist, and no robot is left off it for one that fits worse.
