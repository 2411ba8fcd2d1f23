// Puts the steps together: from what the servers sent to all that the report shows.
import ./appearances { Appearance }
import ./doubts { Doubt }
import ./notes { Note, Review }
import ./picks { Picks }
import ./results { Event, Robot }
import ./shares { Shares }
import ./shortlist { Shortlist }
import ./weights

pub data Analysis {
  event: Event,
  review: Review,
  seen: List<Appearance>,
  doubts: List<Doubt>,
  unofficial_tasks: List<Text>,
  shares: Shares,
  picks: Picks,
  shortlist: Shortlist,
}

// The shares rest on the event and on just the usable notes, with each appearance counted once, and
// the shortlist rests on those shares.
pub spec fn follows_from(findings: Analysis, scouted: [Note], size: Int) -> Bool {
  Analysis { event, review, seen, shares: estimates, picks: picked, shortlist: list, .. } = findings
  identical(review.usable, scouted.filter(note => notes.is_usable(event, note)))
    and identical(
      review.set_aside.map(one => one.note),
      scouted.filter(note => not notes.is_usable(event, note)),
    )
    and (every one in review.set_aside { notes.has_flaw(event, one.note, one.flaw) })
    and appearances.are_gathered(seen, review.usable)
    and shares.are_right(estimates, event, seen, [picked.our_group] + picked.rivals)
    and weights.are_weights(list.weights, estimates, picked.our_group)
    and shortlist.have_right_fits(list.chosen + list.passed_over, estimates, list.weights)
    and shortlist.is_ranking(list, estimates, picked, size)
}

pub fn Analysis.of(take event: Event, scouted: [Note], take picked: Picks, size: Int) -> Analysis {
  claim identical(result.event, old event) and result.picks == old picked
  claim follows_from(result, scouted, size)

  review = notes.review(event, scouted)
  seen = appearances.gather(review.usable)
  estimates = shares.estimate(event, seen, picked.groups())
  Analysis {
    shortlist: Shortlist.of(estimates, picked, size),
    doubts: doubts.find(event, seen),
    unofficial_tasks: doubts.unofficial_tasks(event, scouted),
    shares: estimates,
    picks: picked,
    event,
    review,
    seen,
  }
}

pub fn Analysis.times_watched(self, robot: Robot) -> Int {
  @seen.count(one => one.performance.robot == robot)
}
