// The washing line, where finished pieces hang.
import shading { Vec2, mix, vec2 }
import ./layout { Layout }
import ./piece { Piece }
import ./plane { easing }

pub const most_hung = 4
pub const hung_size: F32 = 19.5
const sag: F32 = 2.6

// `at` is the middle of the piece's top edge.
pub data Hung { piece: Piece, at: Vec2, size: F32 }

// The last piece to be hung comes first. The last to lose its peg is held, to be seen `leaving`.
pub type Washing { pub readonly hung: List<Hung> = [], pub readonly leaving: Hung? = none }
  claim @hung.size <= 4

// Hangs up as many of the pieces as there are pegs for.
pub fn Washing.new(take pieces: List<Piece>, layout: Layout) -> Washing {
  pieces.truncate(most_hung)
  var hung = List<Hung>()
  for piece in take pieces {
    hung.push(Hung { piece, at: peg_place(hung.size, layout), size: hung_size })
  }

  Washing { hung }
}

// A place on the line, as `along` goes from 0.0 at its start to 1.0 at its end.
pub fn line_at(along: F32, layout: Layout) -> Vec2 {
  layout.line_start.mix(layout.line_end, along) + vec2(0, sag * 4 * along * (1 - along))
}

pub fn peg_place(number: Int, layout: Layout) -> Vec2 {
  if number < most_hung { return line_at((F32(number) + 0.5) / most_hung, layout) }
  vec2(layout.camera.top_left.x + layout.camera.size.x + 2 * hung_size, layout.line_end.y)
}

// The piece flies to the line from where it is now.
pub fn Washing.hang(edit self, take hung: Hung) {
  spec five = [old hung] + old @hung
  claim if old @hung.size < 4 { identical(@hung, five) }

  // The dyer's longest-hung piece leaves, or else the person's.
  claim if old @hung.size == 4 {
    any gone in 0..5 {
      identical(@hung, five[..gone] + five[gone + 1..])
        and (every older in gone + 1..5 { five[older].is_persons() })
        and (not five[gone].is_persons() or (gone == 4 and five.all(it => it.is_persons())))
    }
  }

  // No piece of the dyer's pushes one of the person's off, by arriving or by staying.
  claim if not (old hung).is_persons() or (old @hung).any(it => not it.is_persons()) {
    every before in old @hung {
      not before.is_persons() or any after in @hung { identical(after, before) }
    }
  }

  @hung.insert(0, hung)
  if @hung.size <= most_hung { return }
  gone = @hung.find_last_where(it => not it.is_persons()) else most_hung
  @leaving = @hung.remove(gone)
}

// The id of the piece that's hanging at a place.
pub fn Washing.id_at(self, place: Vec2) -> u32? {
  @hung
    .filter_map(it => {
      from_center = place - it.at - vec2(0, it.size / 2)
      if from_center.max_abs_component() < it.size / 2 { it.piece.id } else { none }
    })
    .first()
}

// A request waits its turn, so its piece may have just lost its peg.
pub fn Washing.take_down(edit self, id: u32) -> Hung? {
  if @leaving?.piece.id == id { return @leaving.take() }
  @hung.remove(try @hung.find_where(it => it.piece.id == id))
}

pub fn Washing.step(edit self, layout: Layout, seconds: F32) {
  for number, edit hung in @hung { hung.fly_to(peg_place(number, layout), seconds) }
  if edit @leaving is some(hung) { hung.fly_to(peg_place(most_hung, layout), seconds) }
}

fn Hung.fly_to(edit self, place: Vec2, seconds: F32) {
  @at = @at.mix(place, easing(4, seconds))
  @size = mix(@size, hung_size, easing(5, seconds))
}

pub fn Hung.is_persons(self) -> Bool { @piece.owner is :person }

// Whether a piece has arrived at the line, and so has pegs on it.
pub fn Hung.is_pegged(self) -> Bool { @size < hung_size * 1.05 }
