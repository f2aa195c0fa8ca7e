import ../helpers { book_of, morning }

fn incident_in(notes: Str) -> Incident { morning(book_of(notes)).all()[0].incident }

test "the story has what moved the clocks, the latest remark and the latest next step" {
  incident = incident_in("""
    22:00 #1 opened @kestrel P2 mail is down
    22:10 #1 next: reboot
    22:20 #1 checking the queue
    00:30 #1 raised to P1
    00:40 #1 next: call the vendor
    23:50 #1 queue is full
    """)
  expect title_of(incident).text == "Mail is down"
  expect story_of(incident).map(one => (one.note.line, one.text))
    == [(1, "Opened as P2"), (6, "Queue is full"), (4, "Raised to P1")]
  expect next_step_of(incident).map(one => (one.note.line, one.text)) == (5, "Call the vendor")
}

test "an opening note that says more is given in full" {
  incident = incident_in("22:00 #1 opened, waiting on customer")
  expect title_of(incident).text == "No description"
  expect story_of(incident)[0].text == "Opened, waiting on customer"
}
