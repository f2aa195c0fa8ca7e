// The two texts that can be edited freely: the customers, and the notes as a whole.
import extra/code_view { CodeField, Mark }
import ../state/desk
import ./caution { Caution }

pub view Customers() {
  mistakes = desk.book.directory.mistakes

  <div class="text-page">
    <p>"Give each customer a name, their service hours, and targets to respond and to fix."</p>
    <SavedText
      label="Customers' hours and targets"
      saved={desk.shift.customers}
      flagged={mistakes.map(mistake => mistake.line)}
      on.type={desk.type_customers(value)}
    />
    <div role="status">
      for mistake in mistakes key mistake.line {
        <Caution text="Line {mistake.line}: {mistake.text}"/>
      }
    </div>
    if not desk.book.directory.customers.is_empty() {
      <p class="handles">
        "In a note, write "
        for i, customer in desk.book.directory.customers key i {
          if i > 0 { ", " }
          <code>"@{customer.handle}"</code>
        }
        "."
      </p>
    }
  </div>
}

pub view NotesText() {
  <div class="text-page">
    <p>"One note on each line, in any order. Here each needs its own time."</p>
    <SavedText
      label="All notes"
      saved={desk.shift.notes}
      flagged={desk.book.lines.filter(one => not one.cautions.is_empty()).map(one => one.number)}
      on.type={desk.type_notes(value)}
    />
  </div>
}

// The field needs a var of its own, which is kept in step with Undo and with other tabs.
view SavedText(label: Str, saved: Text, flagged: List<Int>, on.type: Text) {
  var text = saved

  live marks = {
    var found = List<Mark>()
    for i, typed in saved.lines() {
      if flagged.has(i + 1) { found.push(Mark { line: i + 1, start: 0, end: typed.size }) }
    }

    found
  }

  task follow_saved {
    restart on saved

    @text = saved
  }

  <CodeField
    aria-label={label}
    value={edit @text}
    marks={@marks}
    on.input={on.type(@text)}
    on.blur={desk.stop_typing()}
  />
}
