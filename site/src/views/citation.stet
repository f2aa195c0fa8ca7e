// The links that tie the handover to the notes.
import ../state/desk
import ../state/screen

pub view Citation(line: Int) {
  <NoteLink line={line} class="citation">"{line}"</NoteLink>
}

pub view NoteLink(line: Int, children: view(), ...a) {
  <a
    href="#line-{line}"
    aria-label="Note {line}"
    data-tip={desk.book.lines.first_where(one => one.number == line)?.text}
    on.click.prevent={screen.show_note(line)}
    ...
  >
    children()
  </a>
}
