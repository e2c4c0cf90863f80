// Follows a person's pieces, and says when there's something new for the browser to keep.
import ./kept { Entry }
import ./piece { Piece }
import ./record { Record }
import ./studio { Studio }

// A piece on the line, and which revision of it was written down.
data Written { id: u32, revision: Int, entry: Frozen<List<u8>> }

// The pieces as they were when they were last looked at.
pub type Keeper { line: List<Written> = [], board: List<u8>? = none }

pub fn Keeper.new(studio: Studio) -> Keeper {
  var keeper = Keeper {}
  _ = keeper.catch_up(studio)
  keeper
}

// Saving replaces what any other tab has kept, so it takes a person's act and a real change.
pub fn Keeper.file_to_save(edit self, studio: Studio) -> List<u8>? {
  claim studio.is_touched or result is none

  if not (studio.is_touched and @catch_up(studio)) { return none }
  var entries = @line.map(it => it.entry.value[..])
  if @board is some(entry) { entries.push(entry) }
  kept.file_of(entries)
}

// Returns whether anything has changed.
fn Keeper.catch_up(edit self, studio: Studio) -> Bool {
  var now = Keeper { board: board_entry(studio) }
  for hung in studio.washing.hung {
    if hung.is_persons() { now.line.push(@written(hung.piece)) }
  }

  has_changed = now != self
  self = now
  has_changed
}

// A piece doesn't change while it hangs, so it needn't be written down again.
fn Keeper.written(self, piece: Piece) -> Written {
  (id, revision) = (piece.id, piece.revision)
  @line.first_where(it => it.id == id and it.revision == revision)
    else Written { id, revision, entry: Frozen.of(Entry.on_line(Record.of(piece)).sealed()) }
}

fn board_entry(studio: Studio) -> List<u8>? {
  if studio.bench.piece.owner is :dyer { return none }
  var record = Record.of(studio.bench.piece)

  // A block that's being moved is kept where it was, as it would be if the drag were canceled.
  if studio.gesture is some(:moving(_, clamp, _)) { record.clamps.push(clamp) }
  Entry.on_board(record).sealed()
}
