// The status words, some of which are several words long.
import ../rules/note { Event }
import ./names { handle_in }
import ./words { Word }

// A phrase that `stands_alone` has other everyday uses, as in "paused the backup" or "called ISP,
// on hold", so it has to be a whole clause with no ordinary word before it in the note.
pub data Phrase { words: Text, event: Event, stands_alone: Bool = false }

pub fn Phrase.size(self) -> Size { @words.words().list().size }

const phrases: List<Phrase> = [
  Phrase { words: "opened", event: :opened },
  Phrase { words: "responded", event: :responded },
  Phrase { words: "replied", event: :responded },
  Phrase { words: "acknowledged", event: :responded },
  Phrase { words: "acked", event: :responded },
  Phrase { words: "ack", event: :responded },
  Phrase { words: "waiting on customer", event: :waiting },
  Phrase { words: "waiting for customer", event: :waiting },
  Phrase { words: "waiting on the customer", event: :waiting },
  Phrase { words: "waiting for the customer", event: :waiting },
  Phrase { words: "awaiting customer", event: :waiting },
  Phrase { words: "woc", event: :waiting },
  Phrase { words: "on hold", event: :waiting, stands_alone: true },
  Phrase { words: "paused", event: :waiting, stands_alone: true },
  Phrase { words: "customer replied", event: :resumed },
  Phrase { words: "customer responded", event: :resumed },
  Phrase { words: "customer called back", event: :resumed },
  Phrase { words: "resumed", event: :resumed },
  Phrase { words: "fixed", event: :fixed },
  Phrase { words: "resolved", event: :fixed },
  Phrase { words: "closed", event: :fixed, stands_alone: true },
  Phrase { words: "reopened", event: :reopened },
  Phrase { words: "re-opened", event: :reopened },
]

// The words that a caution or a suggestion gives for an event.
pub table usual_words(event: Event) -> Str {
  :opened    => "opened"
  :responded => "responded"
  :waiting   => "waiting on customer"
  :resumed   => "customer replied"
  :fixed     => "fixed"
  :reopened  => "reopened"
}

// The phrase that these words begin with, within one clause.
pub fn phrase_at(words: [Word], handles: [Text]) -> Phrase? {
  claim if result is some(phrase) { phrase.size() <= words.size }

  phrases.first_where(phrase => {
    wanted = phrase.words.words().list()
    for i, part in wanted {
      word = words.get(i) else return false
      if word.ends_clause() and i < wanted.size - 1 { return false }
      if word.key != part and not (part == "customer" and stands_for_customer(word, handles)) {
        return false
      }
    }

    true
  })
}

// A phrase's "customer" can also be "client", say, or a customer's own name.
fn stands_for_customer(word: Word, handles: [Text]) -> Bool {
  is_word_for_customer(word.key) or handle_in(word, handles) is not none
}

pub fn is_word_for_customer(key: Str) -> Bool { key is "customer" | "cust" | "client" | "user" }

pub fn is_phrase_word(key: Str) -> Bool {
  is_word_for_customer(key) or phrases.any(phrase => phrase.words.words().list().has(key))
}
