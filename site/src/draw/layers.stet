// Draws a bundle, one panel at a time from the bottom up.
import gpu
import graphics { Fragment, RenderPass, Texture }
import shading { Quad, Rgba, Vec2, exp, rgb, smoothstep, vec2 }
import ../outline { bounds_of }
import ../panels { Panel }
import ../plane { distance_to_segment, to_point, to_vec }
import ../pose { Pose }
import ../rules/bundle { Bundle }
import ./face
import ./room { coverage }

// How far beyond a panel its shadow may reach, in the room's units.
const shadow_reach: F32 = 1.6

// The same box in three places: around the panel in the bundle, on the opened cloth, and in the
// room. The panel's corners are in a list that all the layers share.
data Layer { in_bundle: Quad, on_cloth: Quad, in_room: Quad, first_corner: u32, corner_count: u32 }

pub fn draw(
  edit pass: RenderPass,
  bundle: Bundle,
  panels: [Panel],
  pose: Pose,
  picture: Texture,
  pixel_size: F32,
) {
  var layers = List<Layer>(), corners = List<Vec2>()
  for rank, panel in panels {
    own_corners = panel.corners.map(to_vec)
    in_bundle = box_around(own_corners, shadow_reach / pose.scale)
    layers.push(Layer {
      in_bundle,
      on_cloth: carried(in_bundle, at => to_vec(panel.home_of(to_point(at), bundle))),
      in_room: carried(in_bundle, at => pose.to_room(at) + stacking(rank, panels.size, pose.scale)),
      first_corner: u32(corners.size),
      corner_count: u32(own_corners.size),
    })

    corners.extend(own_corners)
  }

  // Many shadows fall on one another, so each is fainter in a thick bundle.
  shadow = 0.5 / F32(panels.size).pow(0.6)
  (all_corners, scale) = (gpu.Buffer.of(corners), pose.scale)
  pass.draw_quads(
    gpu.Buffer.of(layers),
    :premultiplied,
    layer => layer.in_room,
    (pixel, layer) => {
      color = face.color_at(pixel, picture, point_in(layer.on_cloth, pixel.uv))
      outside = layer.distance_to(point_in(layer.in_bundle, pixel.uv), all_corners.items()) * scale
      rounded = color * (1 - exp(min(outside, 0) * 5) * 0.22)
      shade = rgb(0, 0, 0).with_alpha(smoothstep(shadow_reach, -0.4, outside).powi(2) * shadow)
      shade.mix(rounded.opaque(), coverage(outside, pixel_size))
    },
  )
}

// Each layer is drawn a little up and to the left of the last, so that the stack shows.
pub fn stacking(rank: Int, count: Int, scale: F32) -> Vec2 {
  spacing = min(0.0016, 0.02 / F32(count)) * scale
  vec2(-0.6, -0.8) * ((F32(rank) - F32(count - 1) / 2) * spacing)
}

fn box_around(corners: [Vec2], margin: F32) -> Quad {
  (low, high) = bounds_of(corners)
  half = (high - low) / 2 + margin
  Quad { center: low.mix(high, 0.5), across: vec2(half.x, 0), down: vec2(0, half.y) }
}

// Where a quad goes under a motion that keeps straight lines straight.
fn carried(quad: Quad, motion: fn(Vec2) -> Vec2) -> Quad {
  center = motion(quad.center)
  Quad {
    center,
    across: motion(quad.center + quad.across) - center,
    down: motion(quad.center + quad.down) - center,
  }
}

fn point_in(quad: Quad, uv: Vec2) -> Vec2 {
  quad.center + quad.across * (uv.x * 2 - 1) + quad.down * (uv.y * 2 - 1)
}

// The distance to the panel's edge, which is negative inside it.
fn Layer.distance_to(self, at: Vec2, corners: [Vec2]) -> F32 {
  var nearest: F32 = 10, is_inside = true
  var from = corners[@first_corner + @corner_count - 1]
  for k in 0..@corner_count {
    to = corners[@first_corner + k]
    nearest = min(nearest, distance_to_segment(at, from, to))
    if (to - from).cross(at - from) < 0 { is_inside = false }
    from = to
  }

  if is_inside { -nearest } else { nearest }
}
