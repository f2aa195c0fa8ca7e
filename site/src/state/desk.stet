// The shift, which is saved in the browser, and what's read from it.
import storage
import extra/undo
import ../example { example_shift }
import ../shift { Logbook, Shift }
import ./device

var history = undo.History<Shift>.new(max_steps: 100)

// Undoing past another tab's change would erase it.
live store =
  storage.slot("shift", example_shift, area: :unsent, on.outside_change: @history.clear())

pub live shift = @store.value

// This is apart from the shift so that the zone isn't looked up again at each key.
live day = @shift.date.day_number()
live zone = device.zone_around(@day)

pub live book = Logbook(@shift, @zone)
pub live night = @book.night

pub live can_undo = @history.can_undo()
pub live can_redo = @history.can_redo()

fn change(make_change: pure fn(edit Shift)) {
  before = @store.change(it => {
    was = copy it
    make_change(edit it)
    was
  })

  if before != @shift { @history.record(before) }
}

pub fn add_notes(texts: List<Text>) { change(it => it.add_notes(texts)) }

pub fn rewrite_note(number: Int, was: Text, text: Text) {
  change(it => it.rewrite_note(number, was, text))
}

pub fn undo_change() {
  var restored = copy @shift
  if @history.undo(edit restored) { @store.set(restored) }
}

pub fn redo_change() {
  var restored = copy @shift
  if @history.redo(edit restored) { @store.set(restored) }
}
