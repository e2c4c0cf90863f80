// The dye house: a clay wall, a shelf, the board, and the sunlight that falls across them all.
import graphics { RenderPass }
import shading { Rgb, Rgba, Vec2, abs, exp, floor, fract, noise, rgb, sin, smoothstep, step, vec2 }
import ../layout { Layout, board_size }

// How far a place is outside a box with round corners. It's negative inside.
pub fn distance_to_box(from_center: Vec2, half_size: Vec2, radius: F32) -> F32 {
  past = from_center.abs() - half_size + radius
  past.max(Vec2.zero()).length() + min(max(past.x, past.y), 0) - radius
}

// How much of a pixel is inside a shape, given its distance from the shape's edge.
pub fn coverage(distance: F32, pixel_size: F32) -> F32 {
  smoothstep(pixel_size * 0.7, pixel_size * -0.7, distance)
}

// One premultiplied color laid over another.
pub fn over(top: Rgba, bottom: Rgba) -> Rgba { top + bottom * (1 - top.a) }

// The shade of wood whose grain runs along x.
pub fn wood_grain(at: Vec2) -> F32 {
  rings = noise(at * vec2(0.025, 0.16)) * 26 + at.y * 1.1
  0.9 + sin(rings) * 0.06 + noise(at * vec2(0.12, 4.5)) * 0.17
}

pub fn color_at(at: Vec2, layout: Layout, pixel_size: F32) -> Rgb {
  half_size = vec2(board_size, board_size) / 2
  outside = distance_to_box(at - layout.board, half_size, 1.5)
  shadow = smoothstep(3, -1.5, distance_to_box(at - layout.board - vec2(1, 1.2), half_size, 1.5))
  below_shelf = at.y - layout.vat.floor
  behind = (wall(at) * (1 - exp(-abs(below_shelf) * 0.12) * 0.3)).mix(
    shelf(at, below_shelf),
    coverage(-below_shelf, pixel_size),
  )
  (behind * (1 - shadow * 0.55)).mix(
    board(at - layout.board, outside),
    coverage(outside, pixel_size),
  )
}

// Clay with chopped straw in it.
fn wall(at: Vec2) -> Rgb {
  trowel = noise(at * 0.07) * 0.12 + noise(at.rotate(vec2(0.4, 0.3))) * 0.04
  straw = smoothstep(0.88, 0.97, noise(at.rotate(vec2(0.8, 0.6)) * vec2(0.7, 3.2)))
  rgb(0.66, 0.5, 0.31) * (0.86 + trowel + noise(at * 4) * 0.06 + straw * 0.08)
}

fn shelf(at: Vec2, below_top: F32) -> Rgb {
  lip = 1 + smoothstep(0.7, 0, below_top) * 0.9
  underside = 1 - step(4, below_top) * (0.3 + exp(-(below_top - 4) * 0.4) * 0.4)
  rgb(0.1, 0.05, 0.025) * (wood_grain(at) * lip * underside)
}

// Upright planks of cedar, with the stains of earlier days.
fn board(at: Vec2, outside: F32) -> Rgb {
  plank = at.x / (board_size / 5) + 2.5
  seam = smoothstep(0.485, 0.5, abs(fract(plank) - 0.5))
  grain = wood_grain(vec2(at.y + floor(plank) * 37, at.x)) + sin(floor(plank) * 2.1) * 0.07
  stain = smoothstep(0.62, 0.95, noise(at * 0.09 + 7) * 0.75 + noise(at * 0.5) * 0.25)
  bevel = smoothstep(-0.9, -0.3, outside) * (at.x + at.y) / board_size
  rgb(0.27, 0.115, 0.045).mix(rgb(0.1, 0.075, 0.07), stain * 0.5)
    * (grain * (1 - seam * 0.5) * (1 - bevel * 0.5))
}

// Sun through a tree outside, which tints everything that's been drawn.
pub fn draw_sunlight(edit pass: RenderPass, time: F32) {
  pass.fill_with_alpha(:multiply, pixel => sunlight(pixel.position_2d(), pixel.uv, time).opaque())
}

fn sunlight(at: Vec2, uv: Vec2, time: F32) -> Rgb {
  slanted = at.rotate(vec2(0.8, -0.6)) * vec2(0.6, 1)
  sway = vec2(sin(time * 0.6 + at.y * 0.03), sin(time * 0.43 + at.x * 0.04)) * 0.14
  gaps = noise(slanted * 0.06 + sway * 0.4) * 0.55 + noise(slanted * 0.2 + sway) * 0.45
  leaves = smoothstep(0.56, 0.4, gaps) * smoothstep(0.2, 0.9, uv.x - uv.y * 0.4 + 0.2)
  corners = smoothstep(0.45, 0.95, (uv - 0.5).length())
  rgb(1, 0.99, 0.97).mix(rgb(0.68, 0.7, 0.78), leaves * 0.65) * (1 - corners * 0.4)
}
