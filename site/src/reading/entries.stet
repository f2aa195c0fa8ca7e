// Cuts the typed list of customers into entries. Each is a name, followed by its settings.
import ../rules/note { Priority }
import ../rules/status { Goal }
import ../rules/zone { Zone }
import ./priorities { read_priority }
import ./words { Word, tidy, words_of }

// A line that has words. It `is_after_gap` if the line above has none.
pub data Row { line: Size, text: Text, words: List<Word>, is_after_gap: Bool, is_indented: Bool }

// One customer's lines.
pub data Entry { name: Row, settings: List<Row> = [] }

// What a line of an entry sets. Hours and closed days without a priority are the ordinary ones.
pub type Setting = hours(Priority?) | closed(Priority?) | zone | targets

pub fn entries_of(text: Str, zones: Map<Text, Zone>) -> List<Entry> {
  rows = rows_of(text)
  var entries = List<Entry>()
  for i, row in rows {
    if entries.is_empty() or is_name(row, entries[entries.size - 1], rows[i + 1..], zones) {
      entries.push(Entry { name: row })
    } else {
      entries[entries.size - 1].settings.push(row)
    }
  }

  entries
}

fn rows_of(text: Str) -> List<Row> {
  var rows = List<Row>(), is_after_gap = true
  for i, typed in text.lines() {
    line = tidy(typed)
    words = words_of(line)
    if words.is_empty() {
      is_after_gap = true
      continue
    }

    is_indented = not typed.starts_with(line)
    rows.push(Row { line: i + 1, text: line, words, is_after_gap, is_indented })
    is_after_gap = false
  }

  rows
}

// What the row's first words would have it set. That's none for most names, and for a slip such as
// "huors 24/7".
pub fn Row.setting(self) -> Setting? {
  priority = read_priority(@words[0].key)
  key = @words.get(Int(priority is not none))?.key else ""
  match key {
    "hours" => Setting.hours(priority)
    "closed" => Setting.closed(priority)
    "zone" if priority is none => Setting.zone
    else => if priority is not none or read_goal(key) is not none { Setting.targets } else { none }
  }
}

// The words after "hours" or "P1 closed", say.
pub fn Row.values(self) -> [Word] { @words[1 + Int(read_priority(@words[0].key) is not none)..] }

// The name in a line such as "zone Australia/Sydney". A browser knows some without a slash, but EST
// could be in Australia or America, and wouldn't follow the clocks of either.
pub fn Row.zone_name(self) -> Word? {
  if @setting() != :zone { return none }
  [name] = @values() else return none
  if name.key == "utc" or name.key.has('/') { name } else { none }
}

// The time zones to ask the browser about, in lower case and once each.
pub fn zone_names(text: Str) -> List<Text> {
  Set.of(rows_of(text).filter_map(row => row.zone_name()?.key)).keys()
}

// Whether a row begins a new entry. "Zone" can begin a name, so the rows around one have to tell
// Zone Fitness from a mistaken zone EST.
fn is_name(row: Row, above: Entry, below: [Row], zones: Map<Text, Zone>) -> Bool {
  if not row.looks_like_name(zones) { return false }
  if row.setting() != :zone or row.words.any(word => word.key.starts_with("@")) { return true }

  // People give a name a capital. So one that stands apart is taken for a name before it has any
  // hours, and doesn't spoil the entry above while its own is being typed.
  has_capital = row.text.starts_with("Z")
  if row.stands_apart() and has_capital and row.zone_name() is none { return true }

  end = below.find_where(next => next.looks_like_name(zones)) else below.size
  has_hours(above.settings) and has_hours(below[..end])
}

fn has_hours(rows: [Row]) -> Bool { rows.any(row => row.setting() == :hours(none)) }

fn Row.stands_apart(self) -> Bool { @is_after_gap and not @is_indented }

// Whether a row could be a name, going by that row alone.
fn Row.looks_like_name(self, zones: Map<Text, Zone>) -> Bool {
  // Settings are usually typed in small letters. So "zone Asia/Tokio" is a mistyped zone, though
  // "Zone A/V" may be a customer.
  is_typed_as_setting = @text.starts_with("z")
  if @zone_name() is some(name) and (zones.has(name.key) or is_typed_as_setting) { return false }

  // A name such as Fix It Ltd begins like a setting, but a real setting always has a digit.
  if @setting() is some(:hours(_) | :closed(_) | :targets) {
    @stands_apart() and not @text.bytes.any(byte => byte.is_digit())
  } else {
    @is_after_gap or not @is_indented
  }
}

pub fn read_goal(word: Str) -> Goal? {
  match word {
    "respond" | "response" => :response
    "fix" | "resolve" => :fix
    else => none
  }
}
