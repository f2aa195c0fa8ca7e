// The shift, which is saved in the browser, and what's read from it.
import storage
import time
import extra/undo
import ../example { example_shift }
import ../logbook { Logbook }
import ../reading/entries { zone_names }
import ../shift { MorningTime, Shift, WarningMinutes }
import ./device

type Field = notes | customers

var last_typed_in: Field? = none
var history = undo.History<Shift>.new(max_steps: 100)

// Undoing past another tab's change would erase it.
live store =
  storage.slot("shift", example_shift, area: :unsent, on.outside_change: @history.clear())

pub live shift = @store.value

// These are apart from the shift so that the zones aren't looked up again at each key.
live day = @shift.date.day_number()
live zone = device.zone_around(@day)
live typed_customers = @shift.customers
live known_zones = zone_names(@typed_customers).filter(name => device.knows_zone(name))
live customer_zones = Map.of(@known_zones, name => (name, device.zone_around(@day, name: name)))

pub live book = Logbook(@shift, @zone, zones: @customer_zones)
pub live night = @book.night

pub live can_undo = @history.can_undo()
pub live can_redo = @history.can_redo()

// `typed_in` names the field, if the change is a key. A run of keys in one field is one step.
fn change(make_change: pure fn(edit Shift), typed_in: Field? = none) {
  before = @store.change(it => {
    was = copy it
    make_change(edit it)
    was
  })

  if before == @shift { return }
  if typed_in is none or typed_in != @last_typed_in or not @history.can_undo() {
    @history.record(before)
  }

  @last_typed_in = typed_in
}

pub fn type_notes(text: Text) { change(it => it.notes = copy text, typed_in: :notes) }

pub fn type_customers(text: Text) { change(it => it.customers = copy text, typed_in: :customers) }

pub fn stop_typing() { @last_typed_in = none }

pub fn add_notes(texts: List<Text>) { change(it => it.add_notes(texts)) }

pub fn edit_note(number: Int, was: Text, text: Text) {
  change(it => it.edit_note(number, was, text))
}

pub fn delete_note(number: Int, was: Text) { change(it => it.delete_note(number, was)) }

pub fn change_settings(date: time.Date, handover: MorningTime, warning: WarningMinutes) {
  change(it => it = Shift { ..it, date, handover, warning })
}

pub fn start_night(
  date: time.Date,
  handover: MorningTime,
  warning: WarningMinutes,
  carried: List<Text>,
) {
  change(it => it = Shift {
    date,
    handover,
    warning,
    notes: carried.join("\n"),
    customers: it.customers,
  })
}

pub fn undo_change() {
  stop_typing()
  var restored = copy @shift
  if @history.undo(edit restored) { @store.set(restored) }
}

pub fn redo_change() {
  var restored = copy @shift
  if @history.redo(edit restored) { @store.set(restored) }
}
