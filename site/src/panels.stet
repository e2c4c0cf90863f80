// The flat pieces that creases divide the cloth into. They're what is drawn, and dye knows nothing
// of them.
import ./rules/bundle { Bundle, Fold, Place, width }
import ./rules/crease { Crease, Point }

// A crease that passes this close to a panel's edge runs along it, and cuts off no sliver.
pub const sliver = 20

// A convex piece, where it lies in the bundle. `parent` is the number of the panel that it was part
// of before the last fold.
pub data Panel { corners: List<Point>, height: Int, parent: Size = 0 }

// The panels of a bundle, from the bottom up.
pub fn of(bundle: Bundle) -> List<Panel> { after(bundle.folds) }

pub fn after(folds: [Fold]) -> List<Panel> {
  corners = [(0, 0), (width, 0), (width, width), (0, width)].map(((x, y)) => Point { x, y })
  var panels: List<Panel> = [Panel { corners, height: 0 }]
  for fold in folds { panels = folded(panels, fold) }
  panels
}

// Whether there's cloth on both sides of a crease.
pub fn are_crossed_by(panels: [Panel], crease: Crease) -> Bool {
  depths = panels.flat_map(panel => panel.corners.map(corner => crease.depth(corner)))
  depths.any(depth => depth > 0) and depths.any(depth => depth < 0)
}

// How many panels there would be after a fold along a crease, whichever way its flap went.
pub fn count_if_folded(panels: [Panel], crease: Crease) -> Size {
  folded(panels, Fold { crease, hinge: 0 }).size
}

// The parts of the panels that a fold along a crease would lift.
pub fn flaps(panels: [Panel], crease: Crease) -> List<List<Point>> {
  panels.filter_map(panel => part(panel.corners, crease, 1))
}

fn folded(panels: [Panel], fold: Fold) -> List<Panel> {
  // No panel is lost, since it would then be neither drawn nor counted.
  claim every k in 0..panels.size {
    any piece in result { piece.parent == k }
  }

  var pieces = List<Panel>()
  for parent, panel in panels {
    // A panel that has no flap stays whole, even if it's so thin that it's all along the crease.
    flap = part(panel.corners, fold.crease, 1) else {
      pieces.push(Panel { ..panel, parent })
      continue
    }

    if part(panel.corners, fold.crease, -1) is some(corners) {
      pieces.push(Panel { corners, height: panel.height, parent })
    }

    mirrored = flap.map(corner => fold.crease.mirror(corner)).reversed()
    pieces.push(Panel { corners: mirrored, height: fold.hinge - panel.height, parent })
  }

  pieces.sorted_by(piece => piece.height)
}

// The part of a polygon on the flap's side of a crease if `side` is 1, or on the other if it's -1.
fn part(corners: [Point], crease: Crease, side: Int) -> List<Point>? {
  depths = corners.map(corner => {
    depth = crease.depth(corner) * side
    if depth.abs() <= sliver { 0 } else { depth }
  })

  if depths.all(depth => depth <= 0) { return none }
  var kept = List<Point>()
  for k, corner in corners {
    next = (k + 1) % corners.size
    if depths[k] >= 0 { kept.push(corner) }
    if depths[k] * depths[next] < 0 {
      kept.push(between(corner, corners[next], depths[k], depths[k] - depths[next]))
    }
  }

  kept
}

fn between(from: Point, to: Point, part: Int, whole: Int) -> Point {
  Point { x: from.x + (to.x - from.x) * part / whole, y: from.y + (to.y - from.y) * part / whole }
}

// Where a point of this panel is on the opened cloth.
pub fn Panel.home_of(self, at: Point, bundle: Bundle) -> Point {
  bundle.opened(Place { at, height: @height }).at
}
