part of livechart

// Looking changes nothing. set_window, remove_window and next_frame each claim to leave alone all
// that keeps_the_same compares, and these show that no other call depends on the rest.

spec fn keeps_the_same(a: Chart, b: Chart) -> Bool {
  a.settings == b.settings and identical(a.series, b.series) and a.now == b.now
}

fn adding_ignores_looking(edit a: Chart, edit b: Chart, time: Int, value: F64) -> Bool {
  proved require keeps_the_same(a, b)
  claim result and keeps_the_same(a, b)

  var a_refusal: Refusal? = none, b_refusal: Refusal? = none
  a.add(time, value) catch refusal { a_refusal = refusal }
  b.add(time, value) catch refusal { b_refusal = refusal }
  a_refusal == b_refusal
}

fn advancing_ignores_looking(edit a: Chart, edit b: Chart, time: Int) -> Bool {
  proved require keeps_the_same(a, b)
  claim result and keeps_the_same(a, b)

  var a_refusal: Refusal? = none, b_refusal: Refusal? = none
  a.advance_to(time) catch refusal { a_refusal = refusal }
  b.advance_to(time) catch refusal { b_refusal = refusal }
  a_refusal == b_refusal
}

fn revising_ignores_looking(edit a: Chart, edit b: Chart, time: Int, value: F64) -> Bool {
  proved require keeps_the_same(a, b)
  claim result and keeps_the_same(a, b)

  var a_refusal: RevisionRefusal? = none, b_refusal: RevisionRefusal? = none
  a.revise(time, value) catch refusal { a_refusal = refusal }
  b.revise(time, value) catch refusal { b_refusal = refusal }
  a_refusal == b_refusal
}
