// Cuts a typed line into words, and notes where its clauses end.
import unicode

const separators = ascii_set(" \t,;")
const punctuation = ascii_set(".:!?()[]\"-|>")
const wrapping = ascii_set(" \t()[]\"")
const marks = ascii_set(".:!?-|>")

// `start` and `end` are offsets in the line, and `key` is the word in lower case. A word
// `has_stop` if more than a bracket or a quote ends its clause, since a sentence can go past those.
// It `is_punctuated` if any punctuation follows it, even some that ends no clause.
pub data Word {
  key: Text,
  start: Size,
  end: Size,
  ends_clause: Bool,
  has_stop: Bool,
  is_punctuated: Bool,
  is_asked: Bool,
}

pub fn words_of(line: Str) -> List<Word> { words_at(line, word_bounds(line)) }

// In a note, "next:" or "todo:" is a word of its own even with no space round it. Its key keeps the
// colon, so it's never taken for a customer's name.
pub fn note_words(line: Str) -> List<Word> {
  var words = words_at(line, word_bounds(line, cuts_at_steps: true))
  for edit word in words {
    if is_step_label(word.key) and line.bytes.get(word.end) == ':' {
      word.key.add(":")
      (word.ends_clause, word.has_stop) = (true, true)
    }
  }

  words
}

pub fn Word.begins_step(self) -> Bool { @key is "next:" | "todo:" }

fn is_step_label(key: [u8]) -> Bool { key is "next" | "todo" }

fn words_at(line: Str, bounds: [(Size, Size)]) -> List<Word> {
  List.filled_by(bounds.size, i => {
    (start, end) = bounds[i]
    gap = line[end..(bounds.get(i + 1)?.0 else line.size)]

    // A mark between a gap's last space and the next word is that word's own, as in .NET or >50%.
    lead = gap.bytes.find_last_where(byte => byte.is_space()) else 0
    (trailing, leading) = (gap.bytes[..lead], gap.bytes[lead..])
    has_stop = i == bounds.size - 1
      or trailing.any(byte => not wrapping.has(byte))
      or leading.any(byte => not wrapping.has(byte) and not marks.has(byte))
    Word {
      key: unicode.lower(line[start..end]),
      start,
      end,
      ends_clause: has_stop or gap.bytes.any(byte => wrapping.has(byte) and not byte.is_space()),
      has_stop,
      is_punctuated: not gap.is_blank(),
      is_asked: gap.has('?'),
    }
  })
}

// Punctuation round a word is left out, but not what's inside one, as in 22:14 or INC-7.
fn word_bounds(line: Str, cuts_at_steps: Bool = false) -> List<(Size, Size)> {
  var bounds = List<(Size, Size)>(), at = line.bytes.skip(0, separators)
  while at < line.size {
    var limit = at + line.bytes[at..].find_in_or_end(separators)
    start = min(line.bytes.skip(at, punctuation), limit)
    if cuts_at_steps { limit = start + size_before_cut(line.bytes[start..limit]) }
    var end = limit
    while end > start and punctuation.has(line.bytes[end - 1]) { end -= 1 }
    if start < end and line[start..end] is not "–" | "—" { bounds.push((start, end)) }
    at = line.bytes.skip(limit, separators)
  }

  bounds
}

const label_size = 4

// How much of some text with no spaces is its first word: up to any "next:", or else just that.
fn size_before_cut(text: [u8]) -> Size {
  for colon in label_size..text.size {
    start = colon - label_size
    if text[colon] != ':' or not is_step_label(text[start..colon].lower_ascii()) { continue }
    if start == 0 { return colon + 1 }

    // It may only be the end of a longer word, as in vnext, @next or #vpn-next.
    is_joined = text[start - 1] is 'a'..='z' | 'A'..='Z' | '0'..='9'
      or (text[0] is '@' | '#' and text[start - 1] is '@' | '#' | '-')
    if not is_joined { return start }
  }

  text.size
}

// Whether the punctuation after one of a line's words could make a range of it and the next, as in
// "Mon — Fri".
pub fn may_start_range(line: Str, word: Word, next: Word) -> Bool {
  gap = line[word.end..next.start]
  ["-", "–", "—", ">", ".."].any(mark => gap.contains(mark))
}

// Text pasted from a chat or an email often has spaces that don't break.
pub fn tidy(line: Str) -> Text { line.replace("\u{a0}", " ").trim() }

expect words_of("[22:14] INC-7: Café down,fixed?").map(word => word.key)
  == ["22:14", "inc-7", "café", "down", "fixed"]

expect words_of("a b, c — d e").map(word => word.ends_clause) == [false, true, true, false, true]
expect words_of("a (b), c [d] e").map(word => word.has_stop) == [false, true, false, false, true]
expect words_of("a .b. >c ,d e").map(word => word.ends_clause) == [false, true, true, false, true]
expect words_of("fixed? yes").map(word => word.is_asked) == [true, false]
expect words_of(" - ... ").is_empty()

expect note_words("it.Next:10:30 vnext:a @next: #a-next:").map(word => word.key)
  == ["it", "next:", "10:30", "vnext:a", "@next", "#a-next"]
