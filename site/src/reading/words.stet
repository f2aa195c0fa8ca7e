// Cuts a typed line into words, and notes where its clauses end.
import unicode

const separators = ascii_set(" \t,;")
const punctuation = ascii_set(".:!?()[]\"-|>")
const wrapping = ascii_set(" \t()[]\"")
const marks = ascii_set(".:!?-|>")

// `start` and `end` are offsets in the line, and `key` is the word in lower case. A word
// `has_stop` if more than a bracket or a quote ends its clause, since a sentence can go past those.
// It `is_punctuated` if any punctuation follows it, even some that ends no clause.
pub data Word {
  key: Text,
  start: Size,
  end: Size,
  ends_clause: Bool,
  has_stop: Bool,
  is_punctuated: Bool,
  is_asked: Bool,
}

pub fn words_of(line: Str) -> List<Word> {
  bounds = word_bounds(line)
  List.filled_by(bounds.size, i => {
    (start, end) = bounds[i]
    gap = line[end..(bounds.get(i + 1)?.0 else line.size)]

    // A mark between a gap's last space and the next word is that word's own, as in .NET or >50%.
    lead = gap.bytes.find_last_where(byte => byte.is_space()) else 0
    (trailing, leading) = (gap.bytes[..lead], gap.bytes[lead..])
    has_stop = i == bounds.size - 1
      or trailing.any(byte => not wrapping.has(byte))
      or leading.any(byte => not wrapping.has(byte) and not marks.has(byte))
    Word {
      key: unicode.lower(line[start..end]),
      start,
      end,
      ends_clause: has_stop or gap.bytes.any(byte => wrapping.has(byte) and not byte.is_space()),
      has_stop,
      is_punctuated: not gap.is_blank(),
      is_asked: gap.has('?'),
    }
  })
}

// Punctuation round a word is left out, but not what's inside one, as in 22:14 or INC-7.
fn word_bounds(line: Str) -> List<(Size, Size)> {
  var bounds = List<(Size, Size)>(), at = line.bytes.skip(0, separators)
  while at < line.size {
    limit = at + line.bytes[at..].find_in_or_end(separators)
    start = min(line.bytes.skip(at, punctuation), limit)
    var end = limit
    while end > start and punctuation.has(line.bytes[end - 1]) { end -= 1 }
    if start < end and line[start..end] is not "–" | "—" { bounds.push((start, end)) }
    at = line.bytes.skip(limit, separators)
  }

  bounds
}

// Whether the punctuation after one of a line's words could make a range of it and the next, as in
// "Mon — Fri".
pub fn may_start_range(line: Str, word: Word, next: Word) -> Bool {
  gap = line[word.end..next.start]
  ["-", "–", "—", ">", ".."].any(mark => gap.contains(mark))
}

// Text pasted from a chat or an email often has spaces that don't break.
pub fn tidy(line: Str) -> Text { line.replace("\u{a0}", " ").trim() }

expect words_of("[22:14] INC-7: Café down,fixed?").map(word => word.key)
  == ["22:14", "inc-7", "café", "down", "fixed"]

expect words_of("a b, c — d e").map(word => word.ends_clause) == [false, true, true, false, true]
expect words_of("a (b), c [d] e").map(word => word.has_stop) == [false, true, false, false, true]
expect words_of("a .b. >c ,d e").map(word => word.ends_clause) == [false, true, true, false, true]
expect words_of("fixed? yes").map(word => word.is_asked) == [true, false]
expect words_of(" - ... ").is_empty()
