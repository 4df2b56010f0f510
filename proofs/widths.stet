// Lemmas on which column a time falls in, and on what widening or doubling does to that.

import ../rules { index_at, is_doubled_from, outgrows }

pub proof fn index_is_below(time: Int, width: Int, index: Int) {
  require width > 0
  claim (index_at(time, width) < index) == (time < index * width)
}

pub proof fn widening_divides_the_index(time: Int, width: Int, factor: Int) {
  require width > 0, factor > 0
  claim index_at(time, factor * width) == index_at(time, width).floor_div(factor)

  index = index_at(time, width)
  wide_index = index.floor_div(factor)
  index_is_below(time, factor * width, wide_index)
  index_is_below(time, factor * width, wide_index + 1)
}

// Two times that share a column also share one at any multiple of its width.
pub proof fn a_column_is_never_split(first: Int, last: Int, width: Int, multiple: Int) {
  require width > 0, multiple > 0, multiple % width == 0
  claim if index_at(first, width) == index_at(last, width) {
    index_at(first, multiple) == index_at(last, multiple)
  }

  // Each wide index depends only on the narrow one.
  widening_divides_the_index(first, width, multiple / width)
  widening_divides_the_index(last, width, multiple / width)
}

pub proof fn doubling_keeps_a_multiple(factor: Int, width: Int, doubled: Int) {
  require factor > 0, width % factor == 0, is_doubled_from(width, doubled)
  decreases max(doubled, 0)
  claim doubled % factor == 0

  if doubled != width { doubling_keeps_a_multiple(factor, width, doubled / 2) }
}

proof fn doubling_never_narrows(width: Int, doubled: Int) {
  require width > 0, is_doubled_from(width, doubled)
  decreases max(doubled, 0)
  claim width <= doubled

  if doubled != width { doubling_never_narrows(width, doubled / 2) }
}

pub proof fn doublings_nest(width: Int, narrow: Int, wide: Int) {
  require width > 0, is_doubled_from(width, narrow), is_doubled_from(width, wide), narrow < wide
  decreases max(wide, 0)
  claim wide != width and is_doubled_from(narrow, wide / 2)

  doubling_never_narrows(width, narrow)
  half = wide / 2
  if narrow < half { doublings_nest(width, narrow, half) }
  if half < narrow {
    doublings_nest(width, half, narrow)
    doubling_never_narrows(half, narrow / 2)
  }
}

pub proof fn doubling_keeps_a_fit(start: Int, end: Int, width: Int, doubled: Int, count: Int) {
  require width > 0,
    count >= 2,
    is_doubled_from(width, doubled),
    not outgrows(start, end, width, count)
  decreases max(doubled, 0)
  claim not outgrows(start, end, doubled, count)

  if doubled == width { return }
  half = doubled / 2
  doubling_keeps_a_fit(start, end, width, half, count)
  widening_divides_the_index(start, half, 2)
  widening_divides_the_index(end, half, 2)
}
