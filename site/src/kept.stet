// The file that holds a person's pieces from one visit to the next.
//
// It has a count, and then an entry for each piece. An entry has its own length and checksum, so
// damage to one piece doesn't cost the others.
import bytes { Bytes }
import crc
import ./piece { Piece }
import ./record { Record }
import ./washing { most_hung }

const header_size = 8

pub type Entry = on_line(Record) | on_board(Record)
Entry is Bytes

pub fn Entry.sealed(self) -> List<u8> {
  var sealed = List.filled(header_size, u8(0))
  bytes.encode_to(self, edit sealed)
  sealed.store_le32(0, u32(sealed.size - header_size))
  sealed.store_le32(4, crc.crc32(0, sealed[header_size..]))
  sealed
}

// What comes before the sealed entries.
pub fn beginning(count: Size) -> List<u8> { [u8(count)] }

// `is_damaged` says that something in the file had to be left out.
pub data Kept { line: List<Piece> = [], board: Piece? = none, is_damaged: Bool = false }

pub fn Kept.read(file: [u8]) -> Kept {
  var kept = Kept {}, at = 1, entries = 0
  while file.le32(at) is some(size) and size <= file.size - at - header_size {
    body = file[at + header_size..at + header_size + size]
    if file.le32(at + 4) != crc.crc32(0, body) or not kept.add(body) { kept.is_damaged = true }
    at += header_size + body.size
    entries += 1
  }

  if at != file.size or file[0] != entries { kept.is_damaged = true }
  kept
}

// Returns false if the bytes aren't a piece that could be where they say it is.
fn Kept.add(edit self, body: [u8]) -> Bool {
  match bytes.try_decode<Entry>(body) {
    some(:on_line(record)) if @line.size < most_hung => {
      piece = record.to_piece() else return false
      if not piece.is_fit_to_hang() { return false }
      @line.push(piece)
      true
    }
    some(:on_board(record)) if @board is none => {
      @board = record.to_piece()
      @board is not none
    }
    else => false
  }
}
