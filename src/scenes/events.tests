// The events that the scenes serve.
import /src/results { Group, Listing, MatchNumber, Points, Published, Robot, Score }
import /src/samples { first_play, scored }

pub const demo_results: Str = embed "../../demo/events/spring/results"
pub const demo_notes: Str = embed "../../demo/events/spring/notes"

pub fn cargo_only(take listings: List<Listing>) -> Published {
  Published { tasks: ["cargo"], listings }
}

pub fn cargo_and_climb(take listings: List<Listing>) -> Published {
  Published { tasks: ["cargo", "climb"], listings }
}

pub fn on_cargo(take robots: List<Robot>, points: Points) -> Group {
  Group { robots, score: Score { tasks: Map.of_pairs([("cargo", points)]) } }
}

pub fn schedule(number: MatchNumber, groups: [List<Robot>]) -> Listing {
  first_play(number, groups.map(robots => Group { robots }))
}

// Each robot has played once, and alone.
pub fn solo_robots() -> Published {
  cargo_and_climb([
    first_play(1, [scored([1], 20, 0), scored([2], 4, 20)]),
    first_play(2, [scored([3], 0, 10), scored([4], 16, 1)]),
    first_play(3, [scored([5], 20, 4), scored([6], 8, 2)]),
  ])
}

// Robots 1 and 2 have only played together, and so have 3 and 4.
pub fn cargo_pairs(more_listings: [Listing] = []) -> Published {
  listings: List<Listing> = [
    first_play(1, [on_cargo([1, 2], 10), on_cargo([3, 4], 20)]),
    first_play(2, [on_cargo([1, 2], 14), on_cargo([3, 4], 22)]),
    first_play(3, [on_cargo([5], 9), on_cargo([6], 6)]),
  ]
  cargo_only(listings + more_listings)
}

// These are the same pairs with a second task, and robots 7 and 8, which haven't played.
pub fn climbing_pairs() -> Published {
  cargo_and_climb([
    first_play(1, [scored([1, 2], 10, 6), scored([3, 4], 20, 2)]),
    first_play(2, [scored([1, 2], 14, 6), scored([3, 4], 22, 4)]),
    first_play(3, [scored([5], 9, 3), scored([6], 6, 1)]),
    schedule(4, [[7], [8]]),
  ])
}

pub fn without_scores(published: Published, numbers: [MatchNumber]) -> Published {
  listings = published.listings.map(listing => if numbers.has(listing.number) {
    Listing { ..listing, groups: listing.groups.map(group => Group { robots: group.robots }) }
  } else {
    listing
  })

  Published { ..published, listings }
}
