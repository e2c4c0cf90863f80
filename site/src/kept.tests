import ./recipes
import ./rules/weave { Weave }
import ./steps { Step }
import ./test_files { file_with }

fn dipped(seed: u32, airing: F32 = 8) -> Record {
  var piece = Piece(Weave { across: 3, seed })
  for step in [recipes.dip_all(0.5), Step.pause(airing)] { step.rush(edit piece) }
  Record.of(piece)
}

fn three() -> List<Entry> {
  [:on_line(dipped(1)), :on_line(dipped(2)), :on_board(dipped(3, airing: 0))]
}

// The seeds of the pieces on the line and the board, and whether anything was left out.
fn found_in(file: [u8]) -> (List<u32>, u32?, Bool) {
  kept = Kept.read(file)
  (
    kept.line.map(it => it.cloth.binding.weave.seed),
    kept.board?.cloth.binding.weave.seed,
    kept.is_damaged,
  )
}

test "pieces come back in their places, and so does having none" {
  expect found_in(file_with(three())) == ([1, 2], 3, false)
  expect found_in(file_with([])) == ([], none, false)
}

test "a file that's cut short anywhere is known to be, and gives the pieces before the cut" {
  entries = three()
  file = file_with(entries)
  ends = [file_with(entries[..1]).size, file_with(entries[..2]).size]
  for size in 0..file.size {
    whole = List.filled_by(ends.count(end => end <= size), k => u32(k + 1))
    expect found_in(file[..size]) == (whole, none, true)
  }
}

test "a change to any byte is noticed, and never alters a piece" {
  entries = three()
  file = file_with(entries)
  for at in 0..file.size {
    var changed = copy file
    changed[at] ^= u8(1 << (at % 8))
    kept = Kept.read(changed)
    expect kept.is_damaged and kept.line.all(it => entries.has(:on_line(Record.of(it))))
    if kept.board is some(piece) { expect entries.has(:on_board(Record.of(piece))) }
  }
}

test "a piece whose dye doesn't add up is left out, even with a good checksum" {
  var forged = dipped(1)
  forged.blue[0] += 1
  expect found_in(file_with([Entry.on_line(forged)] + three()[1..])) == ([2], 3, true)
}

test "so is a piece that couldn't be where it's said to be" {
  five = List.filled_by(5, k => Entry.on_line(dipped(u32(k))))
  expect found_in(file_with(five)) == ([0, 1, 2, 3], none, true)
  expect found_in(file_with([:on_board(dipped(1)), :on_board(dipped(2))])) == ([], 1, true)
  expect found_in(file_with([:on_line(dipped(1, airing: 0))])) == ([], none, true)
}

test "no bytes at all make the reader panic" (file: List<u8>) {
  expect found_in(file) == ([], none, file != [0])
}
