// Keeps the file of a person's pieces in the browser, and says if that goes wrong.
import browser
import worker
import ./keeper { Snapshot }
import ./kept { Entry, Kept }

const key = "pieces"

pub table Trouble | words: Str {
  damaged         | "A kept piece couldn't be read, so it's left out."
  cannot_keep     | "Your pieces can't be kept in this browser."
  cannot_look     | "Your pieces can't be read or kept on this visit."
}

pub var trouble: Trouble? = none

var unsaved: List<Snapshot>? = none

// The entries of the last file, by their snapshots' numbers.
var parts = Map<Int, File>()

pub fn load() -> Kept {
  match await Storage.get_file(key) {
    :missing => Kept {}
    :failed(_) => {
      @trouble = :cannot_look
      Kept {}
    }
    :found(file) => {
      contents = await Files.read_bytes(file)
      found = if contents is some(bytes) { Kept.read(bytes) } else { Kept { is_damaged: true } }
      if found.is_damaged { @trouble = :damaged }
      found
    }
  }
}

pub fn save(take snapshots: List<Snapshot>) {
  // There may be good pieces that the browser didn't show, and this would replace them.
  if @trouble == :cannot_look { return }
  @unsaved = snapshots
  write()
}

// Only the newest pieces wait, so a slow disk can't fall further and further behind.
action write() {
  skip if running

  while @unsaved.take() is some(snapshots) {
    file = await file_of(snapshots)
    if await Storage.set_file(key, file) {
      @trouble = none
      continue
    }

    @trouble = :cannot_keep
    if @unsaved is none { @unsaved = snapshots }
    await sleep(2s)
  }
}

// A dip would stutter if this were done between two frames. So a worker writes out the pieces that
// have changed, and the browser joins them to the rest.
fn file_of(snapshots: [Snapshot]) -> File {
  var written = Map<Int, File>()
  for snapshot in snapshots {
    written[snapshot.number] = @parts.get(snapshot.number) else await part_for(snapshot.entry)
  }

  @parts = written
  var file = as_file(kept.beginning(snapshots.size))
  for _, part in @parts { file = File([file, part], key) }
  file
}

fn part_for(entry: Frozen<Entry>) -> File {
  as_file(await worker.run(() => entry.value.sealed()) else entry.value.sealed())
}

fn as_file(contents: [u8]) -> File { Files.from_bytes(key, "application/octet-stream", contents) }
