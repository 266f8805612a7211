// The proof that merging two sessions gives the same result in either order.
part of session

pub proof fn merging_ignores_order(first: Session, second: Session) {
  require first.overlaps(second)

  claim merge(first, second) == merge(second, first)

  permutation_sorted(
    merge(first, second).workouts,
    merge(second, first).workouts,
    (a, b) => a.sort_key() < b.sort_key(),
  )
}
