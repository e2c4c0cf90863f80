// Wooden blocks, which are clamped in pairs on the two faces of the bundle. They squeeze every
// layer between them, so that no liquid gets in.
import ./crease { Point }

// The dye house has only this many pairs of blocks.
pub const most_clamps = 12

// Outlines are measured in thousandths of a clamp's radius.
const unit = 1000

pub table Shape | label: Str {
  disc          | "Disc"
  ring          | "Ring"
  square        | "Square"
  triangle      | "Triangle"
  petal         | "Petal"
  stick         | "Stick"
}

// `reach` goes from the center to the tip, so it gives both the size and the direction.
pub data Clamp { shape: Shape, center: Point, reach: Point }

pub fn Clamp.covers(self, point: Point) -> Bool {
  spec dx = point.x - @center.x
  spec dy = point.y - @center.y
  spec is_in_circle = dx * dx + dy * dy < @reach.x * @reach.x + @reach.y * @reach.y
  claim if @shape is :disc { result == is_in_circle } else { is_in_circle or not result }

  (x, y) = (point.x - @center.x, point.y - @center.y)
  squared_radius = @reach.x * @reach.x + @reach.y * @reach.y
  if x * x + y * y >= squared_radius { return false }
  along = (x * @reach.x + y * @reach.y) * unit / squared_radius
  across = (y * @reach.x - x * @reach.y) * unit / squared_radius
  @shape.holds(along, across.abs())
}

// Every shape fits in the circle of its radius, and is the same on both sides of its axis.
fn Shape.holds(self, along: Int, across: Int) -> Bool {
  match self {
    :disc => true
    :ring => along * along + across * across > 560 * 560
    :square => along.abs() + across < unit
    :triangle => along > -500 and along + across * 1732 / unit < unit
    :petal => along * along + (across + 900) * (across + 900) < 1345 * 1345
    :stick => across < 90 and along.abs() < 990
  }
}
