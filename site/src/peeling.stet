// Turns a drag into a crease. Hands aren't exact, so a crease settles on a tidy line when it's near
// one.
import math { pi }
import shading { Vec2, direction, round }
import ./outline { Outline }
import ./plane { Line }

// Creases settle on multiples of 7.5 degrees, which include those of halves, thirds and quarters.
const angle_step: F32 = pi / 24

// The crease for a drag between two points of the bundle, or none if the drag is too short. `near`
// is the distance within which one point counts as another.
pub fn crease_for(from: Vec2, to: Vec2, outline: Outline, near: F32) -> Line? {
  if (to - from).length() < near { return none }
  corner = nearest(outline.corners, from, near * 1.5)
  if corner is some(lifted)
      and nearest(landmarks(outline), to, near) is some(landing)
      and landing != lifted {
    return Line {
      at: lifted.mix(landing, 0.5),
      toward_flap: (lifted - landing).normalize_or_zero(),
    }
  }

  // Otherwise the cloth peels from its far side, which moves as far as the pointer has.
  pull = (corner else from) - to
  toward_flap = direction(round(pull.y.atan2(pull.x) / angle_step) * angle_step)
  far_side = corner else (from + toward_flap * outline.reach(from, toward_flap))
  settle(
    Line { at: far_side - toward_flap * (pull.length() / 2), toward_flap },
    outline,
    near * 0.4,
  )
}

fn settle(line: Line, outline: Outline, near: F32) -> Line {
  closest = landmarks(outline).min_by(point => line.depth(point).abs()) else never
  if line.depth(closest).abs() < near { Line { ..line, at: closest } } else { line }
}

// The corners, the middle of each edge, and the middle of the bundle.
fn landmarks(outline: Outline) -> List<Vec2> {
  halfway =
    List.filled_by(outline.corners.size, k => outline.corner(k).mix(outline.corner(k + 1), 0.5))
  outline.corners + halfway + [outline.middle()]
}

fn nearest(points: [Vec2], to: Vec2, within: F32) -> Vec2? {
  closest = try points.min_by(point => (point - to).length())
  if (closest - to).length() < within { closest } else { none }
}
