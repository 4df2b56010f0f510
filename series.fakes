// Gives the newest point a number that a test could never count up to.
pub fn renumber_newest(edit series: Series, number: Int) {
  if edit series.unsettled is some(point) { point.number = number }
}
