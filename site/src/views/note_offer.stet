import icons { Icon }
import ../session

// A note can't be left unfinished, so the second half of a double click on Check mustn't start one.
pub view NoteOffer() {
  <button on.click={if event.click_count < 2 { session.start_note() }}>
    <Icon name={icons.file_pen_line}/>"Check a merger note"
  </button>
}
