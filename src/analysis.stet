// Puts the steps together: from what the servers sent to all that the report shows.
import ./appearances { Appearance }
import ./doubts { Doubt }
import ./notes { Note, Review }
import ./results { Event, Robot }
import ./shares { Shares }

pub data Analysis {
  event: Event,
  review: Review,
  seen: List<Appearance>,
  doubts: List<Doubt>,
  unofficial_tasks: List<Text>,
  shares: Shares,
}

pub fn Analysis.of(take event: Event, scouted: [Note]) -> Analysis {
  review = notes.review(event, scouted)
  seen = appearances.gather(review.usable)
  Analysis {
    doubts: doubts.find(event, seen),
    unofficial_tasks: doubts.unofficial_tasks(event, scouted),
    shares: shares.estimate(event, seen),
    event,
    review,
    seen,
  }
}

pub fn Analysis.times_watched(self, robot: Robot) -> Int { @seen.count(one => one.robot == robot) }
