// How the cloth is divided into cells, and how well its threads carry liquid.
import ./bundle { is_on_cloth, width }
import ./crease { Point }

// The most cells that a cloth has along each side.
pub const finest = 256

pub type Across = Int where 1 <= it <= finest

// How readily liquid passes, as the part of a difference that crosses in one step. At half of
// `whole_ease`, both sides end up level.
pub const whole_ease = 4096
pub type Ease = Int where 0 <= it <= whole_ease / 2

// Cells are numbered in rows from the top left. The seed decides which threads are thick or thin.
pub data Weave { across: Across, seed: u32 }

pub fn Weave.cell_count(self) -> Size { @across * @across }

// Whether a point is in a cell's square, which includes its left and top edges.
spec fn Weave.contains(self, cell: Size, point: Point) -> Bool {
  (column, row) = (cell % @across, cell / @across)
  column * width <= point.x * @across < (column + 1) * width
    and row * width <= point.y * @across < (row + 1) * width
}

pub fn Weave.center_of(self, cell: Size) -> Point {
  // A center is within a unit of the middle of its cell.
  claim 0 <= (2 * (cell % @across) + 1) * width - 2 * @across * result.x < 2 * @across
  claim 0 <= (2 * (cell / @across) + 1) * width - 2 * @across * result.y < 2 * @across
  claim if cell < @cell_count() { is_on_cloth(result) and @contains(cell, result) }

  (column, row) = (cell % @across, cell / @across)
  Point { x: (2 * column + 1) * width / (2 * @across), y: (2 * row + 1) * width / (2 * @across) }
}

pub fn Weave.cell_at(self, point: Point) -> Size {
  require is_on_cloth(point)
  claim result < @cell_count() and @contains(result, point)

  point.y * @across / width * @across + point.x * @across / width
}

// Whether a thread runs from cell a straight into cell b, on its right or below it.
pub spec fn Weave.is_threaded(self, a: Size, b: Size) -> Bool {
  b < @cell_count() and ((b == a + 1 and a % @across != @across - 1) or b == a + @across)
}

// Handspun thread is uneven. A thick length wicks ahead of its neighbors, and feathers the dye.
pub fn Weave.ease_along(self, thread: Size, position: Size) -> Ease {
  length = (position + @roll(thread, 0)) / 14
  thickness = (@roll(thread, 1) + 2 * @roll(thread, 2 + length)) / 3

  // A coarse cloth has longer cells to cross, and so takes the same pattern as a fine one.
  (200 + thickness * thickness / 36) * @cell_count() / (finest * finest)
}

// A number from 0 to 255 that looks random.
fn Weave.roll(self, thread: Size, salt: Size) -> Int {
  claim 0 <= result <= 255

  mixed = (@seed +% u32.wrap(thread) *% 0x9e3779b1) ^ (u32.wrap(salt) *% 0x85ebca6b)
  Int(((mixed ^ (mixed >> 15)) *% 0x2c1b3c6d) >> 24)
}
