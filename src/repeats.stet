// Finding what the options name twice.

// Returns the lowest item that's there more than once.
pub fn lowest<T: Key + Ordered + Copy>(items: [T]) -> T? {
  claim (result is none) == items.all_distinct(item => item)
  claim if result is some(found) { items.count(item => item == found) > 1 }
  claim every repeat: T {
    if items.count(item => item == repeat) > 1 { result is some(found) and found <= repeat }
  }

  var met = Set<T>(), repeats = List<T>()
  for at, next in items {
    invariant every done: T {
      met.has(done) == (items[..at].count(item => item == done) > 0)
        and repeats.has(done) == (items[..at].count(item => item == done) > 1)
    }

    if not met.add(next) { repeats.push(next) }
  }

  repeats.min()
}
