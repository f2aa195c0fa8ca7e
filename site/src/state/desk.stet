// The shift, which is saved in the browser, and what's read from it.
import storage
import ../example { example_shift }
import ../shift { Logbook, Shift }
import ./device

live store = storage.slot("shift", example_shift, area: :unsent)

pub live shift = @store.value

// This is apart from the shift so that the zone isn't looked up again at each key.
live day = @shift.date.day_number()
live zone = device.zone_around(@day)

pub live book = Logbook(@shift, @zone)
pub live night = @book.night

pub fn add_notes(texts: List<Text>) { @store.change(it => it.add_notes(texts)) }
