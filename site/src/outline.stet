// The shape of a bundle as a whole, by which it's picked up, clamped and dipped.
import shading { Vec2, vec2 }
import ./panels { Panel }
import ./plane { distance_to_polygon, distance_to_segment, to_vec }

// No cloth sticks out of an outline by as much as this, which is less than a cell.
const unseen: F32 = 0.003

// The corners of the smallest convex shape around the bundle, clockwise from the left.
pub type Outline { pub readonly corners: List<Vec2> } where corners.size > 0

pub fn Outline.around(panels: [Panel]) -> Outline {
  points =
    panels.flat_map(panel => panel.corners).sorted_by(point => (point.x, point.y)).map(to_vec)
  hull = half_hull(points) + half_hull(points.reversed())
  var corners = hull

  // Layers line up only to within a rounding error, which leaves corners that nobody could see.
  while corners.size > 3 and needless_corner(corners, hull) is some(k) { _ = corners.remove(k) }

  Outline { corners }
}

// Andrew's monotone chain, without its last point.
fn half_hull(points: [Vec2]) -> List<Vec2> {
  var hull = List<Vec2>()
  for point in points {
    while hull is [.., before, last] and (last - before).cross(point - last) <= 0 { _ = hull.pop() }
    hull.push(point)
  }

  _ = hull.pop()
  hull
}

// The corners that have already gone are measured too, so that small cuts can't add up.
fn needless_corner(corners: [Vec2], hull: [Vec2]) -> Int? {
  count = corners.size
  for k in 0..count {
    (from, to) = (corners[(k + count - 1) % count], corners[(k + 1) % count])
    if distance_to_segment(corners[k], from, to) >= unseen { continue }
    cut_off = hull.filter(point => (to - from).cross(point - from) < 0)
    if cut_off.all(point => distance_to_segment(point, from, to) < unseen) { return k }
  }

  none
}

// Corners are counted round and round, so any number names one.
pub fn Outline.corner(self, number: Int) -> Vec2 { @corners[number.floor_mod(@corners.size)] }

pub fn Outline.middle(self) -> Vec2 {
  var sum = Vec2.zero()
  for corner in @corners { sum += corner }
  sum / F32(@corners.size)
}

// The unit vector that points out of the edge from a corner to the next.
pub fn Outline.out_of_edge(self, number: Int) -> Vec2 {
  (@corner(number) - @corner(number + 1)).normalize_or_zero().perpendicular()
}

// How far the bundle reaches from a place, along a unit vector.
pub fn Outline.reach(self, from: Vec2, toward: Vec2) -> F32 {
  @corners.map(corner => (corner - from).dot(toward)).max() else never
}

// How far a place is from the nearest edge. It's negative outside.
pub fn Outline.margin(self, at: Vec2) -> F32 { -distance_to_polygon(at, @corners) }

pub fn Outline.diameter(self) -> F32 {
  @corners.flat_map(from => @corners.map(to => (to - from).length())).max() else never
}

// The top left and bottom right corners of the upright box around the bundle.
pub fn Outline.bounds(self) -> (Vec2, Vec2) { bounds_of(@corners) }

pub fn bounds_of(points: [Vec2]) -> (Vec2, Vec2) {
  var low = vec2(1e9, 1e9), high = vec2(-1e9, -1e9)
  for point in points { (low, high) = (low.min(point), high.max(point)) }
  (low, high)
}
