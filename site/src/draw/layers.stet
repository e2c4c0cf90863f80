// Draws a bundle, one panel at a time from the bottom up.
import gpu
import graphics { RenderPass, Texture }
import math { pi }
import shading { Quad, Vec2, black, cos, exp, sin, smoothstep, vec2 }
import ../outline { bounds_of }
import ../plane { Line, distance_to_polygon, to_point, to_vec }
import ../pose { Pose }
import ../stack { Stack, stacking, toward_viewer }
import ./face
import ./room { coverage }

// How far beyond a panel its shadow may reach, in the room's units.
const shadow_reach: F32 = 1.6

// The same box in three places: around the panel in the bundle, on the opened cloth, and in the
// room. The panel's corners are in a list that all the layers share.
data Layer {
  in_bundle: Quad,
  on_cloth: Quad,
  in_room: Quad,
  light: F32,
  first_corner: u32,
  corner_count: u32,
}

// `openness` is how far the last fold's flap has swung open, from 0.0 to 1.0.
pub fn draw(
  edit pass: RenderPass,
  stack: Stack,
  openness: F32,
  pose: Pose,
  picture: Texture,
  pixel_size: F32,
) {
  var layers = List<Layer>(), corners = List<Vec2>()
  for rank in drawing_order(stack, openness) {
    panel = stack.panels[rank]
    in_bundle = box_around(panel.corners.map(to_vec), shadow_reach / pose.scale)
    layers.push(Layer {
      in_bundle,
      on_cloth: carried(in_bundle, at => to_vec(panel.home_of(to_point(at), stack.bundle))),
      in_room: carried(in_bundle, at => place_in_room(at, stack, rank, openness, pose)),
      light: if is_in_flap(stack, rank) { 1 - sin(angle_of(openness)) * 0.35 } else { 1 },
      first_corner: u32(corners.size),
      corner_count: u32(panel.corners.size),
    })

    corners.extend(panel.corners.map(to_vec))
  }

  // Many shadows fall on one another, so each is fainter in a thick bundle.
  shadow = 0.5 / F32(stack.panels.size).pow(0.6)
  (all_corners, scale) = (gpu.Buffer.of(corners), pose.scale)
  pass.draw_quads(
    gpu.Buffer.of(layers),
    :premultiplied,
    layer => layer.in_room,
    (pixel, layer) => {
      color = face.color_at(pixel, picture, point_in(layer.on_cloth, pixel.uv)) * layer.light
      own_corners = all_corners.items()[layer.first_corner..layer.first_corner + layer.corner_count]
      outside = distance_to_polygon(point_in(layer.in_bundle, pixel.uv), own_corners) * scale
      rounded = color * (1 - exp(min(outside, 0) * 5) * 0.22)
      shade = black.with_alpha(smoothstep(shadow_reach, -0.4, outside).powi(2) * shadow)
      shade.mix(rounded.opaque(), coverage(outside, pixel_size))
    },
  )
}

fn is_in_flap(stack: Stack, rank: Int) -> Bool {
  stack.bundle.folds.last() is some(fold) and fold.has_lifted(stack.panels[rank].height)
}

// A flap starts and stops gently.
fn angle_of(openness: F32) -> F32 { smoothstep(0, 1, openness) * pi }

// Once a flap has swung past upright, its layers are the other way up.
fn drawing_order(stack: Stack, openness: F32) -> List<Int> {
  ranks = List.filled_by(stack.panels.size, rank => rank)
  if openness < 0.5 { return ranks }
  flap = ranks.filter(rank => is_in_flap(stack, rank)).reversed()
  rest = ranks.filter(rank => not is_in_flap(stack, rank))
  if is_in_flap(stack, 0) { flap + rest } else { rest + flap }
}

// Whatever rises from the board is also moved up and to the left, as the layers of a stack are.
fn place_in_room(at: Vec2, stack: Stack, rank: Int, openness: F32, pose: Pose) -> Vec2 {
  offset = stacking(rank, stack.panels.size, pose.scale)
    .mix(stacking(stack.panels[rank].parent, stack.count_before, pose.scale), openness)
  fold = stack.bundle.folds.last() else return pose.to_room(at)
  if openness == 0 or not is_in_flap(stack, rank) { return pose.to_room(at) + offset }

  (hinge, angle) = (Line.of(fold.crease), angle_of(openness))
  from_hinge = -hinge.depth(at)
  rise = from_hinge * sin(angle) * pose.scale * (if fold.way() is :up { 0.3 } else { -0.3 })
  pose.to_room(at + hinge.toward_flap * (from_hinge * (1 - cos(angle))))
    + offset
    + toward_viewer * rise
}

fn box_around(corners: [Vec2], margin: F32) -> Quad {
  (low, high) = bounds_of(corners)
  half = (high - low) / 2 + margin
  Quad { center: low.mix(high, 0.5), across: vec2(half.x, 0), down: vec2(0, half.y) }
}

// Where a quad goes under a motion that keeps straight lines straight.
fn carried(quad: Quad, motion: fn(Vec2) -> Vec2) -> Quad {
  center = motion(quad.center)
  Quad {
    center,
    across: motion(quad.center + quad.across) - center,
    down: motion(quad.center + quad.down) - center,
  }
}

fn point_in(quad: Quad, uv: Vec2) -> Vec2 {
  quad.center + quad.across * (uv.x * 2 - 1) + quad.down * (uv.y * 2 - 1)
}
