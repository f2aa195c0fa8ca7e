// Cuts a typed line into words, and notes where its clauses end.
import unicode

// Separators part one word from the next. Punctuation doesn't, but is trimmed from a word's ends.
// It's of two kinds, since a sentence goes on past a bracket or a quote, and a mark can end one.
const separators = ascii_set(" \t,;")
const brackets = ascii_set("()[]\"")
const marks = ascii_set(".:!?-|>")
const punctuation = ascii_set_where(byte => brackets.has(byte) or marks.has(byte))

// What comes between a word and the next, from the weakest break to the strongest.
pub type Gap =
  | space
  // A mark that's the next word's own, as in .NET or >50%, and so ends no clause.
  | mark
  // A bracket or a quote, which ends any clause but a fix's.
  | bracket
  // A comma, a semicolon, a long dash, a mark with a space after it, or the end of the line.
  | stop

// `start` and `end` are offsets in the line, and `key` is the word in lower case. A word `is_asked`
// if there's a question mark in the `gap` after it.
pub data Word { key: Text, start: Size, end: Size, gap: Gap, is_asked: Bool }

pub fn Word.ends_clause(self) -> Bool { @gap is :bracket | :stop }

pub fn Word.is_step_label(self) -> Bool { @key is "next:" | "todo:" }

fn is_step_word(key: [u8]) -> Bool { key is "next" | "todo" }

pub fn words_of(line: Str) -> List<Word> { cut_into_words(line) }

// In a note, a label of "next:" or "todo:" is a word and a clause of its own, even with no space
// round it. Its key keeps the colon, so it's never taken for a customer's name.
pub fn note_words(line: Str) -> List<Word> { cut_into_words(line, finds_labels: true) }

fn cut_into_words(line: Str, finds_labels: Bool = false) -> List<Word> {
  bounds = word_bounds(line, finds_labels)
  List.filled_by(bounds.size, i => {
    (start, end) = bounds[i]
    key = unicode.lower(line[start..end])
    after = line[end..(bounds.get(i + 1)?.0 else line.size)]
    is_label = finds_labels and is_step_word(key) and after.starts_with(":")
    Word {
      key: if is_label { "{key}:" } else { key },
      start,
      end,
      gap: if is_label or i == bounds.size - 1 { :stop } else { gap_of(after) },
      is_asked: after.has('?'),
    }
  })
}

// `between` is all that lies between two words. Each byte is a break, and the strongest holds.
fn gap_of(between: [u8]) -> Gap {
  last_space = between.find_last_where(byte => byte.is_space()) else 0
  var gap = Gap.space
  for i, byte in between {
    if brackets.has(byte) {
      gap = :bracket
    } else if marks.has(byte) and i >= last_space {
      if gap == :space { gap = :mark }
    } else if not byte.is_space() {
      return :stop
    }
  }

  gap
}

// Punctuation round a word is left out, but not what's inside one, as in 22:14 or INC-7.
fn word_bounds(line: Str, finds_labels: Bool) -> List<(Size, Size)> {
  var bounds = List<(Size, Size)>(), at = line.bytes.skip(0, separators)
  while at < line.size {
    var limit = at + line.bytes[at..].find_in_or_end(separators)
    start = min(line.bytes.skip(at, punctuation), limit)
    if finds_labels { limit = start + size_before_cut(line.bytes[start..limit]) }
    var end = limit
    while end > start and punctuation.has(line.bytes[end - 1]) { end -= 1 }
    if start < end and line[start..end] is not "–" | "—" { bounds.push((start, end)) }
    at = line.bytes.skip(limit, separators)
  }

  bounds
}

const label_size = 4

// How much of some text with no spaces is its first word: up to any "next:", or else just that.
fn size_before_cut(text: [u8]) -> Size {
  for colon in label_size..text.size {
    start = colon - label_size
    if text[colon] != ':' or not is_step_word(text[start..colon].lower_ascii()) { continue }
    if start == 0 { return colon + 1 }

    // It may only be the end of a longer word, as in vnext, @next or #vpn-next.
    is_joined = text[start - 1] is 'a'..='z' | 'A'..='Z' | '0'..='9'
      or (text[0] is '@' | '#' and text[start - 1] is '@' | '#' | '-')
    if not is_joined { return start }
  }

  text.size
}

// Whether the punctuation after one of a line's words could make a range of it and the next, as in
// "Mon — Fri".
pub fn may_start_range(line: Str, word: Word, next: Word) -> Bool {
  gap = line[word.end..next.start]
  ["-", "–", "—", ">", ".."].any(mark => gap.contains(mark))
}

// Text pasted from a chat or an email often has spaces that don't break.
pub fn tidy(line: Str) -> Text { line.replace("\u{a0}", " ").trim() }

expect words_of("[22:14] INC-7: Café down,fixed?").map(word => word.key)
  == ["22:14", "inc-7", "café", "down", "fixed"]

expect words_of("a b, c — d e").map(word => word.ends_clause()) == [false, true, true, false, true]

expect words_of("a (b), c [d] e").map(word => word.gap)
  == [:bracket, :stop, :bracket, :bracket, :stop]

expect words_of("a .b. >c ,d e").map(word => word.ends_clause()) == [false, true, true, false, true]
expect words_of("a b -c (.d").map(word => word.gap) == [:space, :mark, :bracket, :stop]
expect words_of("fixed? yes").map(word => word.is_asked) == [true, false]
expect words_of(" - ... ").is_empty()

expect note_words("it.Next:10:30 vnext:a @next: #a-next:").map(word => word.key)
  == ["it", "next:", "10:30", "vnext:a", "@next", "#a-next"]
