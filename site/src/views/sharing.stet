// Ways to pass the handover on.
import browser
import icons { Icon }
import widgets/toasts
import ../state/desk
import ../state/moment
import ../wording/plain_text { handover_text }

action copy_handover() {
  skip if running

  if await Clipboard.write(handover_text(desk.book, moment.now)) {
    toasts.show("The handover has been copied.", kind: :success)
  } else {
    toasts.show("This browser wouldn't copy it. Download it instead.", kind: :error)
  }
}

pub fn download_handover() {
  text = handover_text(desk.book, moment.now)
  Files.download(File([text], "handover-{desk.shift.date}.txt"))
}

pub view Sharing() {
  <button class="ghost icon" aria-label="Print" data-tip="Print" on.click={Window.print()}>
    <Icon name={icons.printer}/>
  </button>
  <button
    class="ghost icon"
    aria-label="Download"
    data-tip="Download as text"
    on.click={download_handover()}
  >
    <Icon name={icons.download}/>
  </button>
  <button class="primary small" on.click={copy_handover()}>
    <Icon name={icons.clipboard}/>"Copy"
  </button>
}

// On paper a link can't be followed, so the notes are printed after the handover.
pub view PrintedNotes() {
  <section class="printed-notes">
    <h2>"The notes as typed"</h2>
    <ol>
      for typed in desk.book.lines { <li value={typed.number}>{typed.text}</li> }
    </ol>
  </section>
}
