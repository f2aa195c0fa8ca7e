// Helps with a note while it's being typed: its time, and the rest of a half-typed word.
import ../rules/customer { Customer }
import ../rules/night { Night }
import ../rules/note { Event }
import ./line { read_line }
import ./phrases { usual_words }
import ./stamp { read_stamp, stamped }
import ./tags { read_tag }
import ./words { Word, words_of }

// Puts `stamp` before a note that has no time. One whose time is mistyped is left to be mended.
pub fn with_time(text: Str, stamp: Str, night: Night) -> Text {
  is_timed = read_line(1, text, night, []).at() is not none
  words = words_of(text)
  is_botched = words.first().map(word => word.key.size > 2 and word.key[0].is_digit()) == true
    or words[..min(2, words.size)].any(word => word.key[0].is_digit() and word.key.has(':'))
  if is_timed or is_botched { text } else { stamped(stamp, " {text}") }
}

pub data Suggestion { text: Text, detail: Text = "" }

// What the last word of `text` might be the start of. `tags` are the incidents so far.
pub fn suggestions(
  text: Str,
  tags: [Suggestion],
  customers: [Customer],
  night: Night,
) -> List<Suggestion> {
  start = last_word_start(text)
  typed = text[start..].lower_ascii()
  if typed.is_empty() { return [] }

  words = words_of(text[..start])
  before = words[(read_stamp(words, night)?.size else 0)..]
  found = if typed.starts_with("@") {
    customers
      .map(customer => Suggestion { text: "@{customer.handle}", detail: customer.name })
      .filter(one => one.text.starts_with(typed))
  } else if before.is_empty() {
    tags.filter(tag => is_start_of_tag(typed, tag.text.lower_ascii()))
  } else if is_just_a_tag(before) {
    Event.all
      .map(event => Suggestion { text: usual_words(event) })
      .filter(one => typed.size > 1 and one.text.starts_with(typed))
  } else {
    []
  }

  // Once a word is whole, Enter has to add the note and not pick a longer one.
  if found.any(one => one.text.lower_ascii() == typed) { [] } else { found }
}

pub fn completed(text: Str, suggestion: Suggestion) -> Text {
  "{text[..last_word_start(text)]}{suggestion.text} "
}

fn last_word_start(text: Str) -> Size {
  text.bytes.find_last_where(byte => byte.is_space()).map(space => space + 1) else 0
}

// After a #, any part of a tag finds it, so #12 offers INC-4812.
fn is_start_of_tag(typed: Str, tag: Str) -> Bool {
  if typed.strip_prefix("#") is some(part) { tag.contains(part) } else { tag.starts_with(typed) }
}

fn is_just_a_tag(words: [Word]) -> Bool { words is [only] and read_tag(only.key) is not none }
