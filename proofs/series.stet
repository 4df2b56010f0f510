part of series

proof fn doubling_halves_the_index(time: Int, width: Int) {
  require width > 0
  claim index_at(time, 2 * width) == index_at(time, width).floor_div(2)
}

proof fn index_is_below(time: Int, width: Int, index: Int) {
  require width > 0
  claim (index_at(time, width) < index) == (time < index * width)
}

proof fn absorbing_summarizes(
  left: Column,
  right: Column,
  both: Column,
  history: [Point],
  gap_limit: Int,
) {
  require summarizes(left, history, gap_limit), summarizes(right, history, gap_limit)
  require right.first.number == left.last.number + 1
  require is_join(both, left, right)
  claim summarizes(both, history, gap_limit)
}

spec fn is_join(both: Column, left: Column, right: Column) -> Bool {
  identical(both.first, left.first)
    and identical(both.last, right.last)
    and identical(both.lead_in, left.lead_in)
    and both.breaks == left.breaks + right.breaks
    and identical(both.low, if right.low.value < left.low.value { right.low } else { left.low })
    and identical(
      both.high,
      if right.high.value > left.high.value { right.high } else { left.high },
    )
}
