test "a ticket follows its object when it moves, and is never that of a later one" {
  var handles = Handles()
  (before, after) = (Value.local(8), Value.local(2))
  ticket = handles.hold(before)
  handles.release(ticket)
  handles.update(_ => after)
  expect handles.held(ticket) is none
  expect handles.hold(after) == ticket and handles.held(ticket) == after

  handles.release(ticket)
  handles.update(_ => none)
  expect handles.hold(after) != ticket and handles.held(ticket) is none
}
