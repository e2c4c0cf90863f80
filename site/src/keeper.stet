// Follows a person's pieces, and says when there's something new for the browser to keep.
import ./kept { Entry }
import ./piece { Piece }
import ./record { Record }
import ./studio { Studio }

// A piece as it was at one moment. No other snapshot of this visit has the same `number`.
pub data Snapshot { number: Int, entry: Frozen<Entry> }

// The pieces as they were when they were last looked at. The line's are by id and revision.
pub type Keeper {
  line: Map<(u32, Int), Snapshot> = Map(),
  board: Snapshot? = none,
  snapshots_taken: Int = 0,
}

pub fn Keeper.new(studio: Studio) -> Keeper {
  var keeper = Keeper {}
  keeper.catch_up(studio)
  keeper
}

// Saving replaces what any other tab has kept, so it takes a person's act and a real change.
pub fn Keeper.pieces_to_save(edit self, studio: Studio) -> List<Snapshot>? {
  claim studio.is_touched or result is none

  if not studio.is_touched { return none }
  before = @snapshots().map(it => it.number)
  @catch_up(studio)
  now = @snapshots()
  if now.map(it => it.number) == before { none } else { now }
}

fn Keeper.snapshots(self) -> List<Snapshot> {
  var snapshots = @line.values()
  if @board is some(board) { snapshots.push(board) }
  snapshots
}

fn Keeper.catch_up(edit self, studio: Studio) {
  before = replace(edit @line, Map())
  for hung in studio.washing.hung {
    if not hung.is_persons() { continue }
    key = (hung.piece.id, hung.piece.revision)
    @line[key] = before.get(key) else @snapshot_of(:on_line(Record.of(hung.piece)))
  }

  entry = board_entry(studio) else {
    @board = none
    return
  }

  if not (@board is some(last) and last.entry.value == entry) { @board = @snapshot_of(entry) }
}

fn Keeper.snapshot_of(edit self, take entry: Entry) -> Snapshot {
  @snapshots_taken += 1
  Snapshot { number: @snapshots_taken, entry: Frozen.of(entry) }
}

fn board_entry(studio: Studio) -> Entry? {
  if studio.bench.piece.owner is :dyer { return none }
  var record = Record.of(studio.bench.piece)

  // A block that's being moved is kept where it was, as it would be if the drag were canceled.
  if studio.gesture is some(:moving(_, clamp, _)) {
    var plan = copy studio.bench.piece.plan
    plan.note_clamp(clamp)
    record.clamps.push(clamp)
    (record.acts, record.standing) = (plan.acts, plan.standing)
  }

  :on_board(record)
}
