// The traditional ways to fold a square, each as a list of creases.
import math { pi }
import shading { Vec2, direction, vec2 }
import ./outline { Outline }
import ./panels
import ./rules/bundle { Bundle, Way }
import ./plane { Line }

pub table Folding | label: Str {
  snowflake       | "Snowflake"
  triangles       | "Triangles"
  squares         | "Squares"
  fan             | "Fan"
  star            | "Star"
  pleats          | "Pleats"
  bias            | "Bias"
}

// The folds to make in a flat cloth. They go back and forth, as an accordion's do, so that few
// creases are wrapped in others.
pub fn Folding.folds(self) -> List<(Line, Way)> {
  lines = match self {
    :snowflake => pleats(4, vec2(1, 0)) + zigzag(0.25 / F32(3).sqrt())
    :triangles => pleats(4, vec2(1, 0)) + in_turn(zigzag(0.25), pleats(4, vec2(0, 1)))
    :squares => pleats(4, vec2(1, 0)) + pleats(4, vec2(0, 1))
    :fan => spokes([0, 90, 135, 157.5])
    :star => spokes([0, 60, 120, 150])
    :pleats => pleats(8, vec2(1, 0))
    :bias => pleats(8, vec2(1, 1))
  }

  List.filled_by(lines.size, k => (lines[k], if k % 2 == 0 { Way.up } else { Way.down }))
}

pub fn Folding.bundle(self) -> Bundle {
  var bundle = Bundle.flat()
  for (line, way) in @folds() { _ = bundle.fold(line.to_crease(), way) }
  bundle
}

pub fn Folding.outline(self) -> Outline { Outline.around(panels.of(@bundle())) }

// Parallel creases, which divide the way from the top left corner to `end` into equal parts.
fn pleats(count: Int, end: Vec2) -> List<Line> {
  List.filled_by(count - 1, k => Line {
    at: end * (F32(k + 1) / F32(count)),
    toward_flap: -end.normalize_or_zero(),
  })
}

// Creases that cross the last quarter of the cloth from side to side, dropping a little each time.
fn zigzag(drop: F32) -> List<Line> {
  List.filled_by((1 / drop).ceil().to_int_clamped(1, 12), k => {
    (high, low) = (F32(k) * drop, F32(k + 1) * drop)
    if k % 2 == 0 {
      Line.joining(vec2(1, high), vec2(0.75, low))
    } else {
      Line.joining(vec2(1, low), vec2(0.75, high))
    }
  })
}

// One of the first creases, then one of those between them, and so on.
fn in_turn(first: [Line], between: [Line]) -> List<Line> {
  List.filled_by(first.size + between.size, k => if k % 2 == 0 {
    first[k / 2]
  } else {
    between[k / 2]
  })
}

// Creases through the center, which sweep the cloth clockwise into a wedge.
fn spokes(degrees: [F32]) -> List<Line> {
  degrees.map(angle => Line {
    at: vec2(0.5, 0.5),
    toward_flap: -direction(angle * pi / 180).perpendicular(),
  })
}
