// Cuts the typed list of customers into entries. Each is a name, followed by its settings.
import ../rules/note { Priority }
import ../rules/status { Goal }
import ../rules/zone { Zone }
import ./priorities { read_priority }
import ./words { Word, tidy, words_of }

// A line that has words. It `is_after_gap` if the line above has none.
pub data Row { line: Size, text: Text, words: List<Word>, is_after_gap: Bool, is_indented: Bool }

pub data Listing { name: Row, settings: List<Row> = [] }

// What a line of an entry sets. Hours and closed days without a priority are the ordinary ones.
pub type Setting = hours(Priority?) | closed(Priority?) | zone | targets

pub fn listings_of(text: Str, zones: Map<Text, Zone>) -> List<Listing> {
  rows = rows_of(text)
  var listings = List<Listing>()
  for i, row in rows {
    if listings.is_empty() or is_name(row, listings[listings.size - 1], rows[i + 1..], zones) {
      listings.push(Listing { name: row })
    } else {
      listings[listings.size - 1].settings.push(row)
    }
  }

  listings
}

fn rows_of(text: Str) -> List<Row> {
  var rows = List<Row>(), is_after_gap = true
  for i, typed in text.lines() {
    line = tidy(typed)
    words = words_of(line)
    if words.is_empty() {
      is_after_gap = true
      continue
    }

    is_indented = not typed.starts_with(line)
    rows.push(Row { line: i + 1, text: line, words, is_after_gap, is_indented })
    is_after_gap = false
  }

  rows
}

pub fn Row.setting(self) -> Setting {
  priority = read_priority(@words[0].key)
  match @words.get(Int(priority is not none))?.key else "" {
    "hours" => :hours(priority)
    "closed" => :closed(priority)
    "zone" if priority is none => :zone
    else => :targets
  }
}

// The words after "hours" or "P1 closed", say.
pub fn Row.values(self) -> [Word] { @words[1 + Int(read_priority(@words[0].key) is not none)..] }

// The name in a line such as "zone Australia/Sydney". A browser knows some without a slash, but EST
// could be in Australia or America, and wouldn't follow the clocks of either.
pub fn Row.zone_name(self) -> Word? {
  if @setting() != :zone { return none }
  [name] = @values() else return none
  if name.key == "utc" or name.key.has('/') { name } else { none }
}

// The time zones to ask the browser about, in lower case and once each.
pub fn zone_names(text: Str) -> List<Text> {
  Set.of(rows_of(text).filter_map(row => row.zone_name()?.key)).keys()
}

// "Zone" can begin a name, so the lines around it have to tell Zone Fitness from a mistaken zone
// EST.
fn is_name(row: Row, above: Listing, below: [Row], zones: Map<Text, Zone>) -> Bool {
  if not row.looks_like_name(zones) { return false }
  if row.setting() != :zone or row.words.any(word => word.key.starts_with("@")) { return true }

  stands_apart = row.is_after_gap and not row.is_indented
  if stands_apart and row.text.starts_with("Z") and row.zone_name() is none { return true }

  end = below.find_where(next => next.looks_like_name(zones)) else below.size
  has_hours(above.settings) and has_hours(below[..end])
}

fn has_hours(rows: [Row]) -> Bool { rows.any(row => row.setting() == :hours(none)) }

fn Row.looks_like_name(self, zones: Map<Text, Zone>) -> Bool {
  if @zone_name() is some(name) and (zones.has(name.key) or @text.starts_with("z")) { return false }

  if is_setting(@words[0]) {
    @is_after_gap and not @is_indented and not @text.bytes.any(byte => byte.is_digit())
  } else {
    @is_after_gap or not @is_indented
  }
}

fn is_setting(word: Word) -> Bool {
  word.key is "hours" | "closed"
    or read_priority(word.key) is not none
    or read_goal(word.key) is not none
}

pub fn read_goal(word: Str) -> Goal? {
  match word {
    "respond" | "response" => :response
    "fix" | "resolve" => :fix
    else => none
  }
}
