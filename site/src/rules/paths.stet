// The ways that liquid can take into a folded and clamped bundle, and through it.
import ./bundle { Bundle, Place, width }
import ./clamp { Clamp }
import ./crease { Point }
import ./weave { Ease, Weave, finest }

const layer_ease = 130
const face_ease = 960
const rim_ease = 130

// Points just beside a cell's center. Tidy creases run through the corners and the centers
// of cells, and so miss the first.
const asides = [(1, 3), (4, -1), (-2, 5), (-5, -3), (2, -4)]

// Two cells that touch.
pub data Link { from: Size, to: Size, ease: Ease }

// A cell on the outside of the bundle, and where it lies.
pub data Opening { cell: Size, at: Point, ease: Ease }

// How a cloth has been folded and clamped.
pub data Binding { weave: Weave, bundle: Bundle, clamps: List<Clamp> }

// Where the center of a cell lies, seen from above the bundle.
pub fn Binding.position_of(self, cell: Size) -> Point {
  @bundle.place_of(@weave.center_of(cell)).at
}

// The point that says which layer a cell is in. It keeps clear of creases, since a point that's on
// one is in neither layer, and has no flap over it however deep in the bundle it is.
fn Binding.spot_of(self, cell: Size) -> Point {
  spec middle = @weave.center_of(cell)
  claim (result.x - middle.x).abs() <= 5 and (result.y - middle.y).abs() <= 5

  center = @weave.center_of(cell)
  for (x, y) in asides {
    spot = Point { x: center.x + x, y: center.y + y }
    if not @bundle.is_near_an_edge(spot, 0) { return spot }
  }

  // Only a cell with several creases through its very middle has no such point.
  center
}

pub fn Binding.is_clamped(self, cell: Size) -> Bool {
  // Every clamp holds every layer that's under it.
  claim result == any clamp in @clamps { clamp.covers(@position_of(cell)) }

  if @clamps.is_empty() { return false }
  at = @position_of(cell)
  @clamps.any(clamp => clamp.covers(at))
}

// Whether a thread joins two cells, or cell b lies on the spot of cell a with nothing between.
pub spec fn Binding.touches(self, a: Size, b: Size) -> Bool {
  @weave.is_threaded(a, b) or any point: Point {
    @bundle.is_stacked(@spot_of(a), point) and @weave.cell_at(point) == b
  }
}

pub spec fn Binding.is_free(self, cell: Size) -> Bool {
  cell < @weave.cell_count() and not @is_clamped(cell)
}

// Whether a cell is on one of the bundle's two faces, with no cloth over its spot or none under.
pub spec fn Binding.is_on_a_face(self, cell: Size) -> Bool {
  not @bundle.hides(@spot_of(cell), :up) or not @bundle.hides(@spot_of(cell), :down)
}

// Whether a cell has cloth over it and under it, and is closed in on all four sides. Any other cell
// is on the outside of the bundle.
pub spec fn Binding.is_buried(self, cell: Size) -> Bool {
  place = @bundle.place_of(@spot_of(cell))
  not @is_on_a_face(cell) and every side in @sides_of(place.at) {
    @bundle.has_cloth_at(side.x, side.y) or @bundle.is_shut_off(place, side)
  }
}

// The points that are a cell's width to the left, right, front and back.
fn Binding.sides_of(self, at: Point) -> [Point; 4] {
  claim every side in result {
    (side.x - at.x).abs() + (side.y - at.y).abs() == width / @weave.across
  }

  step = width / @weave.across
  [
    Point { ..at, x: at.x - step },
    Point { ..at, x: at.x + step },
    Point { ..at, y: at.y + step },
    Point { ..at, y: at.y - step },
  ]
}

// Whether a tub or the air may act on a cell directly.
pub spec fn Binding.is_exposed(self, cell: Size) -> Bool { @is_free(cell) and not @is_buried(cell) }

pub spec fn Binding.allows(self, link: Link) -> Bool {
  @is_free(link.from) and @is_free(link.to) and @touches(link.from, link.to)
}

// Whether no free cell inside a region touches a free cell outside it.
pub spec fn Binding.seals(self, region: Set<Int>) -> Bool {
  every a: Size {
    every b: Size {
      if @is_free(a) and @is_free(b) and @touches(a, b) { region.has(a) == region.has(b) }
    }
  }
}

// The paths that start in the first `surveyed` cells.
pub data Paths { links: List<Link> = [], openings: List<Opening> = [], surveyed: Size = 0 }

pub spec fn Paths.suit(self, binding: Binding) -> Bool {
  (every link in @links { binding.allows(link) })
    and (every opening in @openings {
      binding.is_exposed(opening.cell) and opening.at == binding.position_of(opening.cell)
    })
}

// Whether no path is missing from the first `count` cells. Each free one is linked to every free
// cell that it touches, and is open if it's on a face.
pub spec fn Paths.are_whole(self, binding: Binding, count: Size) -> Bool {
  every a in 0..count {
    if binding.is_free(a) { @are_whole_from(a, binding) }
  }
}

spec fn Paths.are_whole_from(self, a: Size, binding: Binding) -> Bool {
  (every b: Size {
    if binding.is_free(b) and binding.touches(a, b) {
      any link in @links { link.from == a and link.to == b }
    }
  })
    and (if binding.is_on_a_face(a) {
      any opening in @openings { opening.cell == a and opening.ease == face_ease }
    })
}

// Finds the paths from up to `count` more cells. A thick bundle takes too long to do in one frame.
pub fn Paths.survey(edit self, binding: Binding, count: Size) {
  claim if (old self).suit(binding) { @suit(binding) }
  claim if (old self).are_whole(binding, old @surveyed) { @are_whole(binding, @surveyed) }
  claim @surveyed == min(old @surveyed + count, binding.weave.cell_count())

  end = min(@surveyed + count, binding.weave.cell_count())
  for cell in @surveyed..end {
    invariant if (old self).suit(binding) { @suit(binding) }
    invariant if (old self).are_whole(binding, old @surveyed) { @are_whole(binding, cell) }

    if binding.is_clamped(cell) { continue }
    onward = binding.link_to_next_layer(cell)
    if binding.opening_at(cell, onward is none) is some(opening) { @openings.push(opening) }
    if binding.link_to_right(cell) is some(link) { @add(link, binding) }
    if binding.link_to_next_row(cell) is some(link) { @add(link, binding) }
    if onward is some(link) { @add(link, binding) }
  }

  @surveyed = end
}

fn Paths.add(edit self, link: Link, binding: Binding) {
  if not binding.is_clamped(link.to) { @links.push(link) }
}

fn Binding.link_to_right(self, cell: Size) -> Link? {
  (column, row) = (cell % @weave.across, cell / @weave.across)
  if column == @weave.across - 1 { return none }
  Link { from: cell, to: cell + 1, ease: @weave.ease_along(2 * row, column) }
}

fn Binding.link_to_next_row(self, cell: Size) -> Link? {
  (column, row) = (cell % @weave.across, cell / @weave.across)
  if cell + @weave.across >= @weave.cell_count() { return none }
  Link { from: cell, to: cell + @weave.across, ease: @weave.ease_along(2 * column + 1, row) }
}

fn Binding.link_to_next_layer(self, cell: Size) -> Link? {
  above = try @bundle.point_above(@spot_of(cell))
  Link { from: cell, to: @weave.cell_at(above), ease: layer_ease }
}

// The two faces are wide open. The layers between them show only their edges, which are pressed
// together and take in less, and not even those where an outer layer is folded around them.
fn Binding.opening_at(self, cell: Size, is_on_top: Bool) -> Opening? {
  spot = @spot_of(cell)
  place = @bundle.place_of(spot)
  if is_on_top or @bundle.is_lowest(place) {
    return Opening { cell, at: @position_of(cell), ease: face_ease }
  }

  step = width / @weave.across
  if not (@bundle.is_near_an_edge(spot, step) and @is_on_rim(place)) { return none }
  Opening { cell, at: @position_of(cell), ease: rim_ease * @weave.across / finest }
}

fn Binding.is_on_rim(self, place: Place) -> Bool {
  @sides_of(place.at).any(side => not @bundle.covers(side) and not @bundle.is_shut_off(place, side))
}
