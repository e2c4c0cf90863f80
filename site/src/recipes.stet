// Patterns that the dyer knows. Each is a little different every time.
import math { pi }
import random { Rng }
import shading { Vec2, direction, mix, vec2 }
import ./dip { Dip, full_depth }
import ./foldings { Folding }
import ./outline { Outline }
import ./plane { to_point }
import ./rules/clamp { Clamp, Shape }
import ./steps { Step }

pub table Recipe | title: Str {
  snow_flowers   | "Snow flowers"
  tiles          | "Courtyard tiles"
  frost_star     | "Frost star"
  tortoiseshell  | "Tortoiseshell"
  twice_dipped   | "Twice dipped"
  hemp_leaf      | "Hemp leaf"
  mountain_paths | "Mountain paths"
  rose_window    | "Rose window"
  moons          | "Full moons"
}

// The steps from a white cloth to an aired and rinsed one.
pub fn Recipe.steps(self, edit rng: Rng) -> List<Step> {
  dyeing = match self {
    :snow_flowers => snow_flowers(edit rng)
    :tiles => tiles(edit rng)
    :frost_star => frost_star(edit rng)
    :tortoiseshell => tortoiseshell(edit rng)
    :twice_dipped => twice_dipped(edit rng)
    :hemp_leaf => hemp_leaf(edit rng)
    :mountain_paths => mountain_paths(edit rng)
    :rose_window => rose_window(edit rng)
    :moons => moons(edit rng)
  }

  dyeing + [:unfold, :pause(6), rinse()]
}

pub fn rinse() -> Step {
  :dip(Dip { tub: :rinse, down: vec2(0.6, 0.8), depth: full_depth, seconds: 2.5 })
}

pub fn fold(folding: Folding) -> List<Step> {
  folding.folds().map(((line, way)) => Step.fold(line, way))
}

pub fn dip_corner(outline: Outline, corner: Int, depth: F32, seconds: F32) -> Step {
  down = (outline.corner(corner) - outline.middle()).normalize_or_zero()
  :dip(Dip { down, depth, seconds })
}

pub fn dip_edge(outline: Outline, edge: Int, depth: F32, seconds: F32) -> Step {
  :dip(Dip { down: outline.out_of_edge(edge), depth, seconds })
}

pub fn dip_all(seconds: F32) -> Step { :dip(Dip { down: vec2(0, 1), depth: full_depth, seconds }) }

pub fn block(shape: Shape, center: Vec2, reach: Vec2) -> Step {
  :clamp(Clamp { shape, center: to_point(center), reach: to_point(reach) })
}

fn between(edit rng: Rng, low: F32, high: F32) -> F32 { mix(low, high, F32(rng.float())) }

// Each corner of the triangle opens into a flower of six petals.
fn snow_flowers(edit rng: Rng) -> List<Step> {
  (outline, first) = (Folding.snowflake.outline(), rng.below(3))
  heart = between(edit rng, 0.025, 0.04)
  fold(:snowflake) + [
    block(:disc, outline.corner(first), vec2(heart, 0)),
    dip_corner(outline, first, between(edit rng, 0.42, 0.5), 7),
    dip_corner(outline, first + 1, between(edit rng, 0.15, 0.28), 4),
    dip_corner(outline, first + 2, between(edit rng, 0.08, 0.16), 3),
  ]
}

// One edge of the triangle makes a net of hexagons, and the far corner makes their centers.
fn tortoiseshell(edit rng: Rng) -> List<Step> {
  (outline, corner) = (Folding.snowflake.outline(), rng.below(3))
  fold(:snowflake) + [
    dip_edge(outline, corner + 1, between(edit rng, 0.14, 0.22), 5),
    dip_corner(outline, corner, between(edit rng, 0.2, 0.35), 3),
  ]
}

fn moons(edit rng: Rng) -> List<Step> {
  outline = Folding.squares.outline()
  shape = if rng.chance(0.6) { Shape.disc } else { Shape.ring }
  fold(:squares) + [
    block(shape, outline.corner(0), vec2(between(edit rng, 0.13, 0.18), 0)),
    block(:square, outline.corner(2), vec2(between(edit rng, 0.09, 0.14), 0)),
    dip_all(8),
  ]
}

// A wedge has its tip at the center of the cloth, and one side points to the left from there.
const tip = vec2(0.5, 0.5)
const left = vec2(-1, 0)

fn rose_window(edit rng: Rng) -> List<Step> {
  side = direction(pi * 7 / 8)
  middle = (side + left).normalize_or_zero()
  outer_shape = rng.choice([Shape.ring, Shape.square, Shape.triangle]) else never
  bar_turn = direction(between(edit rng, 0.8, 1.3))
  fold(:fan) + [
    block(:petal, tip + side * between(edit rng, 0.13, 0.17), side * 0.1),
    block(:stick, tip + middle * between(edit rng, 0.28, 0.31), middle.rotate(bar_turn) * 0.14),
    block(outer_shape, tip + left * 0.41, left * between(edit rng, 0.06, 0.08)),
    block(:disc, tip + side * 0.5, side * between(edit rng, 0.03, 0.05)),
    dip_all(6),
    :dip(Dip { down: -middle, depth: between(edit rng, 0.15, 0.3), seconds: 3 }),
  ]
}

// A stick along one side of the wedge is the crystal's arm, and slanting sticks are its branches.
fn frost_star(edit rng: Rng) -> List<Step> {
  slant = left.rotate(direction(-pi / 3))
  branches = [0.15, 0.25, 0.35].map(distance => {
    length = between(edit rng, 0.04, 0.065) * (1.2 - F32(distance))
    block(:petal, tip + left * F32(distance) + slant * length, slant * length)
  })

  fold(:star) + [block(:stick, tip + left * 0.27, left * 0.19)] + branches + [
    block(:ring, tip, left * between(edit rng, 0.06, 0.085)),
    block(
      :square,
      tip + direction(pi * 5 / 6) * between(edit rng, 0.36, 0.44),
      direction(pi * 5 / 6) * 0.045,
    ),
    dip_all(between(edit rng, 6, 7.5)),
  ]
}

// Sticks that slant across the pleats open into zigzags.
fn mountain_paths(edit rng: Rng) -> List<Step> {
  outline = Folding.pleats.outline()
  slant = direction(between(edit rng, 0.55, 0.85))
  paths = List.filled_by(7, k => {
    center = vec2(outline.middle().x, 0.11 + F32(k) * 0.13)
    if k % 3 == 1 {
      block(:petal, center, slant * 0.07)
    } else {
      block(:stick, center, slant * 0.13)
    }
  })

  fold(:pleats) + paths + [
    dip_all(1.5),
    dip_edge(outline, 2, between(edit rng, 0.5, 0.65), 3),
    dip_edge(outline, 2, 0.25, 3),
  ]
}

// A petal points from the middle of the triangle to each corner.
fn hemp_leaf(edit rng: Rng) -> List<Step> {
  outline = Folding.snowflake.outline()
  length = between(edit rng, 0.3, 0.42)
  petals = outline.corners.map(corner => {
    block(:petal, outline.middle().mix(corner, 0.45), (corner - outline.middle()) * length)
  })

  fold(:snowflake) + petals + [dip_all(7)]
}

// Where the second dip crosses the first, the blue is twice as deep.
fn twice_dipped(edit rng: Rng) -> List<Step> {
  (squares, triangles) = (Folding.squares.outline(), Folding.triangles.outline())
  first = fold(:squares) + [
    block(:ring, squares.middle(), vec2(between(edit rng, 0.09, 0.115), 0)),
    dip_all(2),
    :unfold,
    :pause(5),
  ]

  first + fold(:triangles) + [
    dip_corner(triangles, 0, between(edit rng, 0.3, 0.45), 4),
    dip_corner(triangles, 1, between(edit rng, 0.3, 0.5), 4),
  ]
}

fn tiles(edit rng: Rng) -> List<Step> {
  outline = Folding.triangles.outline()
  slant = direction(between(edit rng, 0.5, 1.1))
  fold(:triangles) + [
    block(:stick, outline.middle(), slant.perpendicular() * 0.16),
    dip_corner(outline, 0, between(edit rng, 0.35, 0.5), 5),
    dip_corner(outline, 1, between(edit rng, 0.3, 0.5), 4),
    dip_corner(outline, 2, between(edit rng, 0.3, 0.45), 5),
  ]
}
