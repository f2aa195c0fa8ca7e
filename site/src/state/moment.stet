// The minute that the handover describes.
import ./desk

pub live now = desk.night.minute_at(desk.shift.handover)
pub live handover = desk.book.handover(@now)
