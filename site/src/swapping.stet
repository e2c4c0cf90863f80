// Changing pieces. One comes to the board, from the line or the bolt, and the last is put away.
import random { Rng }
import shading { vec2 }
import ./bench { Bench }
import ./layout { Layout, cloth_size }
import ./piece { Piece }
import ./pose { Pose }
import ./rules/weave { Across, Weave }
import ./washing { Hung, Washing }

// The white cloth that new pieces are cut from. It numbers them on from `last_id`.
pub type Bolt { across: Across, last_id: u32 }

pub fn Bolt.new(across: Across, last_id: u32) -> Bolt { Bolt { across, last_id } }

pub fn Bolt.new_weave(self, edit rng: Rng) -> Weave {
  Weave { across: @across, seed: u32.wrap(rng.next()) }
}

// The piece starts out of sight, to the left of the board.
pub fn Bolt.cut(edit self, weave: Weave, layout: Layout) -> Hung {
  var piece = Piece(weave)
  @last_id += 1
  piece.id = @last_id
  at = vec2(layout.camera.top_left.x - cloth_size, layout.board.y - cloth_size / 2)
  Hung { piece, at, size: cloth_size }
}

// A piece that was never dyed is discarded, so it can go as it is.
pub fn can_be_put_away(piece: Piece) -> Bool { piece.taken() == 0 or piece.is_fit_to_hang() }

// The piece that was on the board goes to the line, unless it was never dyed.
pub fn swap_in(take arriving: Hung, edit bench: Bench, edit washing: Washing, layout: Layout) {
  Hung { piece, at, size } = take arriving
  var fresh = Bench(piece, layout)
  fresh.pose = Pose { pivot: vec2(0.5, 0), at, scale: size }
  var leaving = replace(edit bench, fresh)
  if leaving.piece.taken() == 0 { return }

  // This also frees its paths, which take far more memory than its dye.
  leaving.piece.remove_clamps()
  (top, scale) = (leaving.pose.to_room(vec2(0.5, 0)), leaving.pose.scale)
  washing.hang(Hung { piece: leaving.piece, at: top, size: scale })
}
