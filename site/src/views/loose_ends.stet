// The lines that aren't in any incident's card, so that none goes missing from the handover.
import ../state/desk
import ../state/moment
import ../wording/format { capitalized, time_text }
import ./citation { Citation }

// An open incident could be hiding in any of these, so they come before the cards.
pub view Uncounted() {
  unplaced = desk.book.unplaced()
  later = desk.book.later_than(moment.now)

  if not unplaced.is_empty() {
    <div class="uncounted unplaced">
      <b>"Not counted, for want of a time or a tag"</b>
      <ul>
        for typed in unplaced { <li>{typed.text}<Citation line={typed.number}/></li> }
      </ul>
    </div>
  }

  if not later.is_empty() {
    <div class="uncounted later">
      // While the slider is back in the night, most notes are later, and the log shows which.
      if moment.now < min(moment.usual, moment.handover_time) {
        <b>"Not counted yet: {later.size.with_noun("later note", "later notes")}"</b>
      } else {
        <b>"Not counted yet, since their time hasn't come"</b>
        <ul>
          for typed in later { <li>{typed.text}<Citation line={typed.number}/></li> }
        </ul>
      }
    </div>
  }
}

pub view Asides() {
  asides = desk.book.asides(moment.now)

  if not asides.is_empty() {
    <section class="asides">
      <h2>"Other notes"</h2>
      <ul>
        for aside in asides key aside.line {
          <li>
            <time>{time_text(aside.at, desk.night)}</time>
            " {capitalized(aside.text)}"
            <Citation line={aside.line}/>
          </li>
        }
      </ul>
    </section>
  }
}
