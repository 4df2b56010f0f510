part of livechart

// Looking changes nothing. set_window, remove_window and next_frame each claim to leave alone all
// that keeps_the_same compares, and this shows that no other call depends on the rest.

spec fn keeps_the_same(a: Chart, b: Chart) -> Bool {
  a.settings == b.settings and identical(a.series, b.series) and a.now == b.now
}

fn calls_ignore_looking(edit a: Chart, edit b: Chart, call: Call) -> Bool {
  proved require keeps_the_same(a, b)
  claim result and keeps_the_same(a, b)

  a.answer(call) == b.answer(call)
}
