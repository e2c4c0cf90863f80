// The washing line, where finished pieces hang.
import shading { Vec2, mix, vec2 }
import ./layout { Layout }
import ./piece { Piece }
import ./plane { easing }

pub const most_hung = 4
pub const hung_size: F32 = 19.5
const sag: F32 = 2.6

// `at` is the middle of the piece's top edge.
pub data Hung { piece: Piece, at: Vec2, size: F32 }

// The newest piece comes first. One more than fits is kept, so that it can be seen to leave.
pub type Washing { pub readonly hung: List<Hung> = [] }

pub fn Washing.new(take pieces: List<Piece>, layout: Layout) -> Washing {
  var hung = List<Hung>()
  for piece in take pieces {
    hung.push(Hung { piece, at: peg_place(hung.size, layout), size: hung_size })
  }

  Washing { hung }
}

// A place on the line, as `along` goes from 0.0 at its start to 1.0 at its end.
pub fn line_at(along: F32, layout: Layout) -> Vec2 {
  layout.line_start.mix(layout.line_end, along) + vec2(0, sag * 4 * along * (1 - along))
}

pub fn peg_place(number: Int, layout: Layout) -> Vec2 {
  if number < most_hung { return line_at((F32(number) + 0.5) / most_hung, layout) }
  vec2(layout.camera.top_left.x + layout.camera.size.x + 2 * hung_size, layout.line_end.y)
}

// The piece flies to the line from where it is now.
pub fn Washing.hang(edit self, take hung: Hung) {
  @hung.insert(0, hung)
  @hung.truncate(most_hung + 1)
}

// The id of the piece that's hanging at a place.
pub fn Washing.id_at(self, place: Vec2) -> u32? {
  @hung
    .filter_map(it => {
      from_center = place - it.at - vec2(0, it.size / 2)
      if from_center.max_abs_component() < it.size / 2 { it.piece.id() } else { none }
    })
    .first()
}

pub fn Washing.take_down(edit self, id: u32) -> Hung? {
  @hung.remove(try @hung.find_where(it => it.piece.id() == id))
}

pub fn Washing.step(edit self, layout: Layout, seconds: F32) {
  for number, edit hung in @hung {
    hung.at = hung.at.mix(peg_place(number, layout), easing(4, seconds))
    hung.size = mix(hung.size, hung_size, easing(5, seconds))
  }
}

// Whether a piece has arrived at the line, and so has pegs on it.
pub fn Hung.is_pegged(self) -> Bool { @size < hung_size * 1.05 }
