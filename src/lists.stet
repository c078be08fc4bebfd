// Beyond this many items, a list has pages of its own. Those that it never wrote take no memory,
// while shrinking it would copy it.
const max_fitted = 1 << 16

// A tape may be kept for a long time, so it gives back its lists' spare room.
internal fn fitted<T>(take list: List<T>) -> List<T> {
  claim identical(result, list)

  var kept = list
  if kept.size <= max_fitted { kept.shrink_to_fit() }
  kept
}
