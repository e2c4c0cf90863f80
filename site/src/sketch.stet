// A small drawing of a bundle, the way up that it lies on the board. It's made of SVG paths, so
// that the page and the sheet can show the same one.
import math { tau }
import shading { Vec2, direction, vec2 }
import ./acts { Act }
import ./panels
import ./plane { Line, to_vec }
import ./rules/clamp { Clamp, Shape }
import ./stage { Stage }

// A sketch is a square this wide.
pub const sketch_size = 1000

// As in a diagram of paper folding, a fold over is dashed, and a fold under has dots too.
pub table Ink | fill: Literal | stroke: Literal | width: Int | dashes: Literal {
  paper       | "#dcd3bf"     | "none"          | 0          | "none"
  cloth       | "#fffdf7"     | "#5d5648"       | 12         | "none"
  flap        | "#f0c9a8"     | "#5d5648"       | 12         | "none"
  over        | "none"        | "#b3261e"       | 28         | "80 45"
  under       | "none"        | "#b3261e"       | 28         | "110 35 28 35"
  block       | "#c98a45"     | "#5a3a16"       | 12         | "none"
  vat         | "#1f3f8f80"   | "#1f3f8f"       | 20         | "none"
  rinse       | "#5fb8d466"   | "#2a7f9c"       | 20         | "none"
}

pub data Mark { ink: Ink, path: Text }

// Some shapes in one ink, each with its corners in the bundle.
data Shapes { ink: Ink, polygons: List<List<Vec2>> }

// A fold is drawn on the bundle as it was before, and anything else on the bundle that it leaves.
pub fn sketch(act: Act, before: Stage, after: Stage) -> List<Mark> {
  (low, high) = (if act is :fold(_, _, _) { before } else { after }).stack.outline.bounds()
  (middle, size) = (low.mix(high, 0.5), (high - low).max_abs_component() * 1.25)
  paper = Shapes { ink: :paper, polygons: [square(middle, vec2(size, 0))] }
  ([paper] + shapes_for(act, before, after, middle, size)).map(it => Mark {
    ink: it.ink,
    path: it.polygons.map(corners => path_through(corners, middle, size)).join(""),
  })
}

fn shapes_for(act: Act, before: Stage, after: Stage, middle: Vec2, size: F32) -> List<Shapes> {
  if act is :fold(crease, way, _) {
    flaps = panels.flaps(before.stack.panels, crease).map(corners => corners.map(to_vec))
    return [
      cloth_in(before),
      Shapes { ink: :flap, polygons: flaps },
      Shapes {
        ink: if way is :up { :over } else { :under },
        polygons: [flap_side(Line.of(crease), middle, size)[..2]],
      },
    ]
  }

  var shapes = [cloth_in(after)] + after.clamps.map(block)
  if act is :stay(stay) {
    liquid = flap_side(Line.of(stay.deepest), middle, size)
    shapes.push(Shapes { ink: if stay.tub is :vat { :vat } else { :rinse }, polygons: [liquid] })
  }

  shapes
}

fn cloth_in(stage: Stage) -> Shapes {
  Shapes { ink: :cloth, polygons: stage.stack.panels.map(panel => panel.corners.map(to_vec)) }
}

// A square that covers all of a sketch that's on the flap's side of a line. Its first edge is on
// it.
fn flap_side(line: Line, middle: Vec2, size: F32) -> List<Vec2> {
  half = line.toward_flap * (size + line.depth(middle).abs())
  square(middle - line.toward_flap * line.depth(middle) + half, -half)
}

// `to_edge` goes from the center to the middle of the first edge.
fn square(center: Vec2, to_edge: Vec2) -> List<Vec2> {
  [vec2(1, -1), vec2(1, 1), vec2(-1, 1), vec2(-1, -1)].map(it => center + it.rotate(to_edge))
}

fn block(clamp: Clamp) -> Shapes {
  (center, reach) = (to_vec(clamp.center), to_vec(clamp.reach))
  polygons = edges_of(clamp.shape).map(edge => edge.map(it => center + it.rotate(reach)))
  Shapes { ink: :block, polygons }
}

// These are the outlines of rules/clamp.stet. An edge that runs backward makes a hole.
fn edges_of(shape: Shape) -> List<List<Vec2>> {
  match shape {
    :disc => [regular(40)]
    :ring => [regular(40), regular(40).reversed().map(it => it * 0.56)]
    :square => [regular(4)]
    :triangle => [regular(3)]
    :petal => [
      regular(40).map(it => vec2(it.x, petal_width(it.x) * (if it.y < 0 { -1 } else { 1 }))),
    ]
    :stick => [square(Vec2.zero(), vec2(1, 0)).map(it => it * vec2(0.99, 0.09))]
  }
}

fn regular(count: Int) -> List<Vec2> {
  List.filled_by(count, k => direction(tau * F32(k) / F32(count)))
}

fn petal_width(along: F32) -> F32 { (1.345 * 1.345 - along * along).sqrt() - 0.9 }

// A line of two points is left open, or it would be drawn back over its own dashes.
fn path_through(corners: [Vec2], middle: Vec2, size: F32) -> Text {
  points = corners.map(corner => {
    at = ((corner - middle) / size + 0.5) * sketch_size
    "{at.x.round().to_int_clamped()},{at.y.round().to_int_clamped()}"
  })

  "M{points.join(" ")}{if corners.size > 2 { "Z" } else { "" }}"
}
