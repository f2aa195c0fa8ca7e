// Which word is a note's tag.
import ./priorities { read_priority }
import ./words { Word }

// Reads #4812, #vpn, TKT-55 or inc4812, and gives it in capitals. With no #, INC or hyphen, a word
// such as SQL01 is a server or a product.
pub fn read_tag(key: Str) -> Text? {
  if not is_marked_as_tag(key) and not key.has('-') { return none }
  name = key.strip_prefix("#") else key
  (letters, digits) = split_letters(name)
  if not letters.is_empty() and is_number(digits) and read_priority(key) is none {
    return "{letters.upper_ascii()}-{digits}"
  }

  if name != key and not name.is_empty() { key.upper_ascii() } else { none }
}

// A tag that begins with # or INC can stand anywhere in a note, unless it's a customer's name.
pub fn marked_tag(word: Word, handles: [Text]) -> Text? {
  if is_marked_as_tag(word.key) and not handles.has(word.key) { read_tag(word.key) } else { none }
}

pub fn is_marked_as_tag(key: Str) -> Bool { key.starts_with("#") or key.starts_with("inc") }

fn split_letters(name: Str) -> (Str, Str) {
  end = name.bytes.find_where(byte => byte is not 'a'..='z') else name.size
  (name[..end], name[end..].strip_prefix("-") else name[end..])
}

fn is_number(text: Str) -> Bool {
  not text.is_empty() and text.bytes.all(byte => byte.is_digit())
}
