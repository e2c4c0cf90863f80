// Patterns that the dyer knows. Each is a little different every time.
import math { pi }
import random { Rng }
import shading { Vec2, direction, mix, vec2 }
import ./foldings { Folding }
import ./outline { Outline }
import ./plane { to_point }
import ./rules/clamp { Clamp, Shape }
import ./steps { Dip, Step }

pub table Recipe | title: Str {
  snow_flowers   | "Snow flowers"
  moons          | "Full moons"
  rose_window    | "Rose window"
  hemp_leaf      | "Hemp leaf"
  twice_dipped   | "Twice dipped"
  tiles          | "Courtyard tiles"
  frost_star     | "Frost star"
}

// The steps from a white cloth to an aired and rinsed one.
pub fn Recipe.steps(self, edit rng: Rng) -> List<Step> {
  dyeing = match self {
    :snow_flowers => snow_flowers(edit rng)
    :moons => moons(edit rng)
    :rose_window => wedge(:fan, 157.5, edit rng)
    :hemp_leaf => hemp_leaf(edit rng)
    :twice_dipped => twice_dipped(edit rng)
    :tiles => tiles(edit rng)
    :frost_star => wedge(:star, 150, edit rng)
  }

  dyeing + [:unfold, :air(6), rinse()]
}

pub fn rinse() -> Step {
  :dip(Dip { tub: :rinse, down: vec2(0.6, 0.8), depth: 1.05, seconds: 2.5 })
}

pub fn fold(folding: Folding) -> List<Step> {
  folding.folds().map(((line, way)) => Step.fold(line, way))
}

pub fn dip_corner(outline: Outline, corner: Int, depth: F32, seconds: F32) -> Step {
  down = (outline.corner(corner) - outline.middle()).normalize_or_zero()
  :dip(Dip { down, depth, seconds })
}

pub fn dip_edge(outline: Outline, edge: Int, depth: F32, seconds: F32) -> Step {
  :dip(Dip { down: outline.out_of_edge(edge), depth, seconds })
}

pub fn dip_all(seconds: F32) -> Step { :dip(Dip { down: vec2(0, 1), depth: 1.05, seconds }) }

pub fn block(shape: Shape, center: Vec2, reach: Vec2) -> Step {
  :clamp(Clamp { shape, center: to_point(center), reach: to_point(reach) })
}

fn between(edit rng: Rng, low: F32, high: F32) -> F32 { mix(low, high, F32(rng.float())) }

// One edge of the triangle makes the gaps between the petals, and the far corner makes the hearts.
fn snow_flowers(edit rng: Rng) -> List<Step> {
  (outline, corner) = (Folding.snowflake.outline(), rng.below(3))
  fold(:snowflake) + [
    dip_edge(outline, corner + 1, between(edit rng, 0.15, 0.3), 6),
    dip_corner(outline, corner, between(edit rng, 0.2, 0.35), 4),
  ]
}

fn moons(edit rng: Rng) -> List<Step> {
  outline = Folding.squares.outline()
  shape = if rng.chance(0.6) { Shape.disc } else { Shape.ring }
  fold(:squares) + [
    block(shape, outline.corner(0), vec2(between(edit rng, 0.13, 0.18), 0)),
    block(:square, outline.corner(2), vec2(between(edit rng, 0.09, 0.14), 0)),
    dip_all(8),
  ]
}

// The wedge has its tip at the center of the cloth, and lies between an angle and 180 degrees.
fn wedge(folding: Folding, degrees: F32, edit rng: Rng) -> List<Step> {
  (tip, side, other_side) = (vec2(0.5, 0.5), direction(degrees * pi / 180), vec2(-1, 0))
  middle = (side + other_side).normalize_or_zero()
  outer_shape = rng.choice([Shape.ring, Shape.square, Shape.triangle]) else never
  bar_turn = direction(between(edit rng, 0.8, 1.3))
  fold(folding) + [
    block(:petal, tip + side * between(edit rng, 0.13, 0.17), side * 0.1),
    block(:stick, tip + middle * between(edit rng, 0.28, 0.31), middle.rotate(bar_turn) * 0.14),
    block(outer_shape, tip + other_side * 0.41, other_side * between(edit rng, 0.06, 0.08)),
    block(:disc, tip + side * 0.5, side * between(edit rng, 0.03, 0.05)),
    dip_all(6),
    :dip(Dip { down: -middle, depth: between(edit rng, 0.15, 0.3), seconds: 3 }),
  ]
}

// A petal points from the middle of the triangle to each corner.
fn hemp_leaf(edit rng: Rng) -> List<Step> {
  outline = Folding.snowflake.outline()
  length = between(edit rng, 0.38, 0.46)
  petals = outline.corners.map(corner => {
    block(:petal, outline.middle().mix(corner, 0.45), (corner - outline.middle()) * length)
  })

  fold(:snowflake) + petals + [dip_all(7)]
}

// Where the second dip crosses the first, the blue is twice as deep.
fn twice_dipped(edit rng: Rng) -> List<Step> {
  (squares, triangles) = (Folding.squares.outline(), Folding.triangles.outline())
  first = fold(:squares) + [
    block(:ring, squares.middle(), vec2(between(edit rng, 0.09, 0.115), 0)),
    dip_all(2),
    :unfold,
    :air(5),
  ]

  first + fold(:triangles) + [
    dip_corner(triangles, 0, between(edit rng, 0.3, 0.45), 4),
    dip_corner(triangles, 1, between(edit rng, 0.3, 0.5), 4),
  ]
}

fn tiles(edit rng: Rng) -> List<Step> {
  outline = Folding.triangles.outline()
  slant = direction(between(edit rng, 0.5, 1.1))
  fold(:triangles) + [
    block(:stick, outline.middle(), slant.perpendicular() * 0.16),
    dip_corner(outline, 0, between(edit rng, 0.35, 0.5), 4),
    dip_corner(outline, 1, between(edit rng, 0.3, 0.5), 3),
    dip_corner(outline, 2, between(edit rng, 0.3, 0.45), 4),
  ]
}
