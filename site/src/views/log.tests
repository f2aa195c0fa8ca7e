import json
import test_tabs { BrowserTab, css, open_tab }
import ../example { example_shift }
import ../helpers {
  add_note, card, cautions, notes, open_live, open_night, open_shift, open_tags, server_down,
  verdicts,
}
import ../shift { Shift }

with test_tabs

const two_notes = "01:00 #1 opened\n02:00 #1 fixed"

test "a correction is kept at Enter or on leaving the field, and dropped at Escape" {
  tab = open_live(two_notes)
  tab.click("Edit note 2")
  tab.type("Text of note 2", "02:00 #1 not fixed")
  tab.press("escape")
  expect open_tags(tab).is_empty()

  tab.click("Edit note 2")
  tab.type("Text of note 2", "02:00 #1 not fixed")
  if each(true, false) { tab.press("enter") } else { tab.focus("New note") }
  expect notes(tab) == ["01:00 #1 opened", "02:00 #1 not fixed"] and open_tags(tab) == ["#1"]
  expect cautions(tab).size == 1

  tab.click("Undo")
  expect notes(tab).join("\n") == two_notes and tab.is_disabled("Undo")
}

test "a deleted note can be brought back, and deleted again" {
  tab = open_live(two_notes)
  tab.click("Delete note 1")
  expect notes(tab) == ["02:00 #1 fixed"]
  tab.click("Undo")
  expect notes(tab).join("\n") == two_notes
  tab.click("Redo")
  expect notes(tab) == ["02:00 #1 fixed"]
}

const pause_and_reply = "22:30 #1 woc\n23:00 #1 customer replied"

test "a double click on Delete removes one note, and one Undo brings it back" {
  tab = open_night("{server_down("P1")}\n{pause_and_reply}")
  tab.double_click("Delete note 3")
  expect notes(tab).join("\n") == "{server_down("P1")}\n23:00 #1 customer replied"
  expect verdicts(tab) == ["Fix overdue by 5h"]

  tab.click("Undo")
  expect notes(tab).size == 4 and verdicts(tab) == ["Fix overdue by 4h 30m"]
}

test "separate clicks on Delete remove a note each" {
  tab = open_night("{server_down("P1")}\n{pause_and_reply}")
  tab.click("Delete note 3")
  tab.click("Delete note 3")
  expect notes(tab).join("\n") == server_down("P1")
}

test "Delete removes its own note when the click also closes a cleared one's editor" {
  tab = open_night("{server_down("P1")}\n22:20 #1 typo\n{pause_and_reply}")
  tab.click("Edit note 3")
  tab.type("Text of note 3", "")
  tab.click("Delete note 4")
  expect notes(tab)[2..] == ["23:00 #1 customer replied"]
}

test "of two notes that read the same, Delete or clearing one removes just that one" {
  tab = open_night("{server_down("P1")}\n23:00 #1 woc\n23:00 #1 resumed\n23:00 #1 woc")
  (all_five, paused) = (notes(tab), "Fix clock paused, 3h left")
  expect card(tab)[0] == paused

  tab.click("Delete note 5")
  expect notes(tab) == all_five[..4] and verdicts(tab) == ["Fix overdue by 5h"]
  tab.click("Undo")
  tab.click("Delete note 3")
  expect notes(tab) == all_five[..2] + all_five[3..] and card(tab)[0] == paused
  tab.click("Undo")

  tab.click("Edit note 5")
  tab.type("Text of note 5", "")
  tab.press("enter")
  expect notes(tab) == all_five[..4]
  tab.click("Undo")
  expect notes(tab) == all_five and tab.is_disabled("Undo")
}

const four_notes: List<Text> = ["01:00 #1 a", "02:00 #1 b", "03:00 #1 c", "04:00 #1 d"]

type Gesture = click | double_click | tap | enter | held_enter | held_space

test "however Delete is pressed, just its own note goes, and one Undo brings it back" {
  tab = open_live(four_notes.join("\n"))
  aimed = each(0, 2)
  delete = "Delete note {aimed + 1}"
  for gesture in Gesture.all {
    match gesture {
      :click => tab.click(delete)
      :double_click => tab.double_click(delete)
      :tap => tab.tap(delete)
      :enter => tab.press_in(delete, "enter")
      :held_enter => hold_key(tab, delete, "enter")
      :held_space => hold_key(tab, delete, "space")
    }

    expect notes(tab) == four_notes.filter(text => text != four_notes[aimed])
    tab.click("Undo")
    expect notes(tab) == four_notes
  }
}

fn hold_key(tab: BrowserTab, target: Str, key: Str) {
  tab.focus(target)
  tab.key_down(key)
  for _ in 0..3 { tab.key_repeat(key) }
  tab.key_up(key)
}

test "however the notes move while Delete is down, no other note goes" {
  tab = open_shift(Shift { ..example_shift, notes: four_notes.join("\n") })
  moved = each("123", "013", "3012").bytes.map(digit => four_notes[digit - '0'])
  tab.hover("Delete note 3")
  tab.pointer_down()

  // This is another tab's change.
  tab.store(:unsent, "shift", json.encode(Shift { ..example_shift, notes: moved.join("\n") }))
  tab.pointer_up()
  expect notes(tab) == moved.filter(text => text != four_notes[2])
}

test "Undo never erases another tab's note" {
  first = open_live(two_notes)
  first.click("Delete note 2")
  add_note(open_tab("/"), "03:00 #2 opened")
  expect first.is_disabled("Undo")
}

test "a correction goes to its own note when another tab has moved it" {
  first = open_live(two_notes)
  first.click("Edit note 2")
  first.type("Text of note 2", "02:30 #1 fixed")
  open_tab("/").click("Delete note 1")
  first.press("enter")
  expect notes(first) == ["02:30 #1 fixed"]
}

test "a correction that's half typed outlasts turning a tablet" {
  tab = open_live(two_notes)
  tab.resize(1024, 768)
  tab.click("Edit note 2")
  tab.type("Text of note 2", "02:30 #1 fixed")
  tab.resize(768, 1024)
  tab.click("Night notes")
  tab.press_in("Text of note 2", "enter")
  expect notes(tab) == ["01:00 #1 opened", "02:30 #1 fixed"]
}

test "the highlight doesn't pass to another note" {
  tab = open_live("{two_notes}\n03:00 #2 opened")
  tab.click(css(".fixed-incidents .citation", text: "2"))
  expect tab.count(css(".cited")) == 1
  tab.click("Delete note 1")
  expect tab.count(css(".cited")) == 0
}

test "a long list opens at its end, and a link scrolls back to its note" {
  tab = open_live(List.filled_by(50, i => "01:{i.zero_pad(2)} #1 checked").join("\n"))
  list = tab.bounding_box(css(".log"))
  expect tab.bounding_box(css("#line-50")).overlaps(list)
  tab.click(css("h3 .citation"))
  expect tab.bounding_box(css("#line-1")).overlaps(list)
  add_note(tab, "#1 fixed")
  expect tab.bounding_box(css("#line-51")).overlaps(list)
}
