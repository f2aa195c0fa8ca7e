fn after(events: [Event]) -> Status {
  status_after(events.map(event => Note { line: 1, at: 0, tag: "A", events: [event] }))
}

test "only a resumption ends a wait" {
  expect after([:opened, :waiting, :responded, :opened]).phase == :waiting
  expect after([:opened, :waiting, :waiting, :resumed]).phase == :active
}

test "a fixed incident stays fixed until it's opened again" {
  expect after([:fixed, :waiting, :resumed, :responded]).phase == :fixed
  expect after([:fixed, :opened]).phase == :active
}

test "reopening starts the fix clock again, but not the response clock" {
  status = after([:opened, :fixed, :reopened])
  expect (status.state_of(:response), status.state_of(:fix)) == (:stopped, :running)
}

test "waiting pauses both clocks" {
  status = after([:opened, :waiting])
  expect (status.state_of(:response), status.state_of(:fix)) == (:paused, :paused)
}
