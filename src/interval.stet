// What it means for sessions, or any other spans of time, not to overlap.

// It lasts from the first of its bounds up to, but not including, the second.
pub trait Interval {
  spec bounds(self) -> (Int, Int)
}

// They're in order, and no second is in two of them.
pub spec fn are_in_sequence<T: Interval>(intervals: [T]) -> Bool {
  every later in 0..intervals.size {
    every earlier in 0..later { intervals[earlier].bounds().1 <= intervals[later].bounds().0 }
  }
}
