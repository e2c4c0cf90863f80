// How thick a bundle is: the most layers that a needle would pass through.
//
// A needle counts a panel only if it's half a cell inside every edge, so slivers are ignored. The
// best place can be slid about until it's just that far inside some edge, so only the lines that
// run there have to be searched.
import shading { Vec2 }
import ./panels { Panel }
import ./plane { Line, to_vec }
import ./rules/weave { Across, finest }

// Rounding may leave a point this far from a line that it's on.
const rounding: F32 = 1e-5

data Needle { at: Vec2, layers: Int }

pub fn of(panels: [Panel], across: Across) -> Int {
  layers = thickest(panels, across).layers

  // A coarse cloth can be folded until the whole bundle is narrower than one of its cells.
  if layers > 0 { layers } else { thickest(panels, finest).layers }
}

fn thickest(panels: [Panel], across: Across) -> Needle {
  shapes = panels.map(panel => inner_edges(panel, 0.5 / F32(across)))
  var best = Needle { at: Vec2.zero(), layers: 0 }
  for shape in shapes {
    for edge in shape {
      needle = thickest_along(edge, shapes)
      if needle.layers > best.layers { best = needle }
    }
  }

  best
}

// A panel's edges, each moved in by a margin. The inside is on the flap's side of them all.
fn inner_edges(panel: Panel, margin: F32) -> List<Line> {
  var edges = List<Line>()
  for k, corner in panel.corners {
    next = panel.corners[(k + 1) % panel.corners.size]
    if next == corner { continue }
    edge = Line.joining(to_vec(corner), to_vec(next))
    edges.push(Line { ..edge, at: edge.at + edge.toward_flap * margin })
  }

  edges
}

fn thickest_along(line: Line, shapes: [List<Line>]) -> Needle {
  spans = shapes.filter_map(shape => span_inside(line, shape))
  var best = Needle { at: line.at, layers: 0 }
  for (start, _) in spans {
    layers = spans.count(((from, to)) => from <= start <= to)
    if layers > best.layers {
      best = Needle { at: line.at + line.toward_flap.perpendicular() * start, layers }
    }
  }

  best
}

// How far along a line it enters a shape, and leaves it. No bundle is as much as 2.0 across.
fn span_inside(line: Line, shape: [Line]) -> (F32, F32)? {
  var from: F32 = -2, to: F32 = 2
  for edge in shape {
    depth = edge.depth(line.at) + rounding
    slope = line.toward_flap.cross(edge.toward_flap)
    if slope > 0 { from = max(from, -depth / slope) }
    if slope < 0 { to = min(to, -depth / slope) }
    if from > to or (slope == 0 and depth < 0) { return none }
  }

  (from, to)
}
