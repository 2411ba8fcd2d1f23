// Sorting by exact fractions. std's sorts promise an order only if the comparison is proved to
// return, and one that multiplies big numbers can't be.

pub trait Ranked: Copy {
  spec ranks_above(self, other: Self) -> Bool
  beats(self, other: Self) -> Bool
    claim result == @ranks_above(other)
}

pub spec fn is_in_order<T: Ranked>(ranked: [T]) -> Bool {
  every j in 0..ranked.size {
    every i in 0..j { not ranked[j].ranks_above(ranked[i]) }
  }
}

fn place_for<T: Ranked>(newcomer: T, ranked: [T]) -> Size {
  proved require is_in_order(ranked)
  claim result <= ranked.size
  claim every i in 0..ranked.size { newcomer.ranks_above(ranked[i]) == (i >= result) }

  var low: Size = 0, high = ranked.size
  while low < high {
    invariant every i in 0..low { not newcomer.ranks_above(ranked[i]) }
    invariant every i in high..ranked.size { newcomer.ranks_above(ranked[i]) }

    middle = (low + high) / 2
    if newcomer.beats(ranked[middle]) { high = middle } else { low = middle + 1 }
  }

  low
}

pub fn best_first<T: Ranked>(items: [T]) -> List<T> {
  claim is_permutation(result, items) and is_in_order(result)

  var ranked = List<T>()
  for one in items { ranked.insert(place_for(one, ranked), one) }

  ranked
}
