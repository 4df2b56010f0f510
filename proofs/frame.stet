part of frame

proof fn lines_join(
  left: [Segment],
  right: [Segment],
  view: View,
  history: [Point],
  gap_limit: Int,
) {
  require is_line(left, view, history, gap_limit), is_line(right, view, history, gap_limit)
  require left.size == 0
    or right.size == 0
    or carries_on(left[left.size - 1], right[0], history, gap_limit)
  claim is_line(left + right, view, history, gap_limit)
}

proof fn drawing_stays(left: [Segment], right: [Segment], column: Column) {
  require draws(left, column) or draws(right, column)
  claim draws(left + right, column)
}
