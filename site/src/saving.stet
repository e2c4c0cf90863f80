// Keeps the file of a person's pieces in the browser, and says if that goes wrong.
import browser
import ./kept { Kept }

const key = "pieces"

pub table Trouble | words: Str {
  damaged         | "A kept piece couldn't be read, so it's left out."
  cannot_keep     | "Your pieces can't be kept in this browser."
  cannot_look     | "Your pieces can't be read or kept on this visit."
}

pub var trouble: Trouble? = none

var unsaved: File? = none

pub fn load() -> Kept {
  match await Storage.get_file(key) {
    :missing => Kept {}
    :failed(_) => {
      @trouble = :cannot_look
      Kept {}
    }
    :found(file) => {
      contents = await Files.read_bytes(file)
      found = if contents is some(bytes) { Kept.read(bytes) } else { Kept { is_damaged: true } }
      if found.is_damaged { @trouble = :damaged }
      found
    }
  }
}

pub fn save(contents: [u8]) {
  // There may be good pieces that the browser didn't show, and this would replace them.
  if @trouble == :cannot_look { return }
  @unsaved = Files.from_bytes(key, "application/octet-stream", contents)
  write()
}

// Only the newest file waits, so a slow disk can't fall further and further behind.
action write() {
  skip if running

  while @unsaved.take() is some(file) {
    if await Storage.set_file(key, file) {
      @trouble = none
      continue
    }

    @trouble = :cannot_keep
    if @unsaved is none { @unsaved = file }
    await sleep(2s)
  }
}
