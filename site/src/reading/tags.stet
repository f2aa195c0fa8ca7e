// Which word is a note's tag.
import ./priorities { read_priority }
import ./words { Word }

// `place` is its word's, among those after the note's time.
pub data Tag { place: Size, name: Text }

// A note's first tag wins. Only its first word can be one without a # or INC, since further along a
// word such as DC-01 is more likely a server.
pub fn find_tag(words: [Word], handles: [Text]) -> Tag? {
  claim if result is some(tag) {
    tag.place < words.size
  } else {
    every word in words { marked_tag(word, handles) is none }
  }

  for place, word in words {
    found = if place == 0 { any_tag(word, handles) } else { marked_tag(word, handles) }
    if found is some(name) { return Tag { place, name } }
  }

  none
}

// A tag that begins with # or INC, which can stand anywhere in a note.
pub fn marked_tag(word: Word, handles: [Text]) -> Text? {
  if is_marked_as_tag(word.key) { any_tag(word, handles) } else { none }
}

// A customer's short name is never a tag.
fn any_tag(word: Word, handles: [Text]) -> Text? {
  if handles.has(word.key) { none } else { read_tag(word.key) }
}

// Reads #4812, #vpn, TKT-55 or inc4812, and gives it in capitals. With no #, INC or hyphen, a word
// such as SQL01 is a server or a product.
pub fn read_tag(key: Str) -> Text? {
  if not is_marked_as_tag(key) and not key.has('-') { return none }
  name = key.strip_prefix("#") else key
  (letters, digits) = split_letters(name)
  if not letters.is_empty() and is_number(digits) and read_priority(key) is none {
    return "{letters.upper_ascii()}-{digits}"
  }

  if name != key and not name.is_empty() { key.upper_ascii() } else { none }
}

fn is_marked_as_tag(key: Str) -> Bool { key.starts_with("#") or key.starts_with("inc") }

fn split_letters(name: Str) -> (Str, Str) {
  end = name.bytes.find_where(byte => byte is not 'a'..='z') else name.size
  (name[..end], name[end..].strip_prefix("-") else name[end..])
}

fn is_number(text: Str) -> Bool {
  not text.is_empty() and text.bytes.all(byte => byte.is_digit())
}
