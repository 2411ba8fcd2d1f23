// Puts the steps together: from what the servers sent to all that the report shows.
import ./appearances { Appearance }
import ./doubts { Doubt }
import ./notes { Note, Review }
import ./results { Event, Robot }
import ./shares { Shares }
import ./shortlist { Shortlist }

pub data Analysis {
  event: Event,
  review: Review,
  seen: List<Appearance>,
  doubts: List<Doubt>,
  unofficial_tasks: List<Text>,
  shares: Shares,
  ours: Robot,
  shortlist: Shortlist,
}

pub fn Analysis.of(take event: Event, scouted: [Note], ours: Robot, size: Int) -> Analysis {
  review = notes.review(event, scouted)
  seen = appearances.gather(review.usable)
  estimates = shares.estimate(event, seen)
  Analysis {
    shortlist: Shortlist.of(estimates, ours, size),
    doubts: doubts.find(event, seen),
    unofficial_tasks: doubts.unofficial_tasks(event, scouted),
    shares: estimates,
    ours,
    event,
    review,
    seen,
  }
}

pub fn Analysis.times_watched(self, robot: Robot) -> Int { @seen.count(one => one.robot == robot) }
