// The rules measure the cloth in whole units. Everything else measures it in floats, as a square
// that's 1.0 wide.
import shading { Vec2, exp, saturate, vec2 }
import ./rules/bundle
import ./rules/crease { Crease, Point }

pub fn to_vec(point: Point) -> Vec2 { vec2(F32(point.x), F32(point.y)) / F32(bundle.width) }

pub fn to_point(at: Vec2) -> Point {
  scaled = at * F32(bundle.width)
  Point { x: scaled.x.round().to_int_clamped(), y: scaled.y.round().to_int_clamped() }
}

// A line through `at`, whose flap is on the side that `toward_flap`, a unit vector, points to.
pub data Line { at: Vec2, toward_flap: Vec2 }

// The line from one place to another, with its flap on the right.
pub fn Line.joining(from: Vec2, to: Vec2) -> Line {
  Line { at: from, toward_flap: (to - from).normalize_or_zero().perpendicular() }
}

pub fn Line.depth(self, at: Vec2) -> F32 { (at - @at).dot(@toward_flap) }

pub fn Line.to_crease(self) -> Crease {
  Crease.through(to_point(@at), to_point(@at - @toward_flap.perpendicular() * 4))
    else panic("a line has no direction")
}

// A point and its image are on either side of a crease, so they give its place and its direction.
pub fn Line.of(crease: Crease) -> Line {
  far = [vec2(-3, -3), vec2(4, -3), vec2(-3, 4), vec2(4, 4)].map(to_point)
  farthest = far.max_by(point => crease.depth(point).abs()) else never
  (from, to) = (to_vec(farthest), to_vec(crease.mirror(farthest)))
  sense: F32 = if crease.lifts(farthest) { 1 } else { -1 }
  Line { at: from.mix(to, 0.5), toward_flap: (from - to).normalize_or_zero() * sense }
}

pub fn distance_to_segment(at: Vec2, from: Vec2, to: Vec2) -> F32 {
  along = saturate((at - from).dot(to - from) / max((to - from).length_squared(), 1e-12))
  (at - from.mix(to, along)).length()
}

// How much of the way to its goal something goes in this time, if it slows as it arrives.
pub fn easing(rate: F32, seconds: F32) -> F32 { 1 - exp(-rate * seconds) }

// The distance to the edge of a convex shape whose corners run clockwise. It's negative inside.
pub fn distance_to_polygon(at: Vec2, corners: [Vec2]) -> F32 {
  var nearest: F32 = 1e9, is_inside = true
  var from = corners.last() else at
  for to in corners {
    nearest = min(nearest, distance_to_segment(at, from, to))
    if (to - from).cross(at - from) < 0 { is_inside = false }
    from = to
  }

  if is_inside { -nearest } else { nearest }
}
