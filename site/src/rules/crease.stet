// Straight lines in whole numbers, and mirroring in them.
//
// A true mirror image seldom has whole coordinates, and rounding it would leave a point slightly
// out of place once it had been folded and unfolded. So the mirror here is made of shears, whose
// roundings cancel exactly on the way back, at any angle.
import bytes { Bytes }

// No fold or drag reaches this far from the cloth, and sums on anything farther might overflow.
const farthest = 1 << 26

// A slope of 45 degrees. Slopes are fractions of this.
const diagonal = 16_384

pub data Point { x: Int, y: Int }

// The line y = offset + x * slope, with x and y swapped if it's steep. `flap` is the side that a
// fold lifts, and `skew` is how far a mirror image slides along x for each step that it rises.
pub type Crease { is_steep: Bool, slope: Slope, skew: Slope, offset: Int, flap: Side }
pub Crease is Bytes

type Slope = Int where -diagonal <= it <= diagonal

type Side = before | beyond

// The line through two points, or none if they're the same. With y running down, its flap is on
// the right of someone who walks from one to the other.
pub fn Crease.through(from: Point, to: Point) -> Crease? {
  claim (result is none) == (from == to)
  claim if result is some(crease) { crease.exact_depth(from.exact()) == 0 }

  if from == to { return none }
  is_steep = (to.y - from.y).abs() > (to.x - from.x).abs()
  (start, end) = (from.swapped_if(is_steep), to.swapped_if(is_steep))
  slope = (end.y - start.y) * diagonal / (end.x - start.x)
  flap = if (end.x > start.x) != is_steep { Side.beyond } else { Side.before }
  skew = skew_for(slope)
  Crease { is_steep, slope, skew, offset: start.y - start.x * slope / diagonal, flap }
}

fn skew_for(slope: Int) -> Int {
  2 * slope * diagonal * diagonal / (diagonal * diagonal + slope * slope)
}

// Whether a crease that has been read back is a true mirror, somewhere near the cloth.
pub fn Crease.is_sound(self) -> Bool {
  @skew == skew_for(@slope) and -farthest <= @offset <= farthest
}

pub fn Point.is_in_reach(self) -> Bool {
  -farthest <= @x <= farthest and -farthest <= @y <= farthest
}

fn Point.swapped_if(self, is_swapped: Bool) -> Point {
  if is_swapped { Point { x: @y, y: @x } } else { self }
}

fn Crease.y_at(self, x: Int) -> Int { @offset + x * @slope / diagonal }

// How far into the flap a point is, measured along one axis. It's negative on the other side.
pub fn Crease.depth(self, point: Point) -> Int {
  claim result == @exact_depth(point.exact())

  at = point.swapped_if(@is_steep)
  if @flap is :beyond { at.y - @y_at(at.x) } else { @y_at(at.x) - at.y }
}

pub fn Crease.lifts(self, point: Point) -> Bool { @depth(point) > 0 }

pub fn Crease.mirror(self, point: Point) -> Point {
  claim result.exact() == @exact_mirror(point.exact())

  at = point.swapped_if(@is_steep)
  rise = at.y - @y_at(at.x)

  // Division rounds toward zero, so the image's own image slides back by exactly as much.
  x = at.x + rise * @skew / diagonal
  Point { x, y: @y_at(x) - rise }.swapped_if(@is_steep)
}

// ## The same in numbers that can't overflow, for claims about every point at once

pub spec data ExactPoint { x: Int, y: Int }

pub spec fn Point.exact(self) -> ExactPoint { ExactPoint { x: @x, y: @y } }

pub spec fn Crease.exact_depth(self, point: ExactPoint) -> Int {
  opaque

  (x, y) = if @is_steep { (point.y, point.x) } else { (point.x, point.y) }
  rise = y - (@offset + x * @slope / diagonal)
  if @flap is :beyond { rise } else { -rise }
}

pub spec fn Crease.exact_mirror(self, point: ExactPoint) -> ExactPoint {
  opaque

  (x, y) = if @is_steep { (point.y, point.x) } else { (point.x, point.y) }
  rise = y - (@offset + x * @slope / diagonal)
  new_x = x + rise * @skew / diagonal
  new_y = @offset + new_x * @slope / diagonal - rise
  if @is_steep { ExactPoint { x: new_y, y: new_x } } else { ExactPoint { x: new_x, y: new_y } }
}

// The cloth isn't torn along a crease, since the points on it stay where they are.
pub proof fn crease_stays_in_place(crease: Crease, point: ExactPoint) {
  claim (crease.exact_mirror(point) == point) == (crease.exact_depth(point) == 0)
}

// An image is as far from the crease as its point, on the other side, and mirrors back exactly.
pub proof fn mirror_is_reversible(crease: Crease, point: ExactPoint) {
  claim crease.exact_depth(crease.exact_mirror(point)) == -crease.exact_depth(point)
  claim crease.exact_mirror(crease.exact_mirror(point)) == point
}
