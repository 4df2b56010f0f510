part of livechart

// The calls that can change what a chart keeps, for the proofs that make the same one on two
// charts. set_window, remove_window and next_frame aren't among them, since each claims that it
// changes only the window or what's been drawn.
type Call = add(Int, F64) | revise(Int, F64) | advance_to(Int)

type Answer = accepted | refused(Refusal) | revision_refused(RevisionRefusal)

fn Chart.answer(edit self, call: Call) -> Answer {
  match call {
    :add(time, value) => @add(time, value) catch reason { return :refused(reason) }
    :revise(time, value) => @revise(time, value) catch reason { return :revision_refused(reason) }
    :advance_to(time) => @advance_to(time) catch reason { return :refused(reason) }
  }

  :accepted
}
