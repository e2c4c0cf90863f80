// The wooden blocks of the clamps, each with the wing nut that tightens it.
import gpu
import graphics { RenderPass }
import shading { Quad, Rgb, Rgba, Vec2, abs, black, direction, rgb, round, smoothstep, vec2 }
import ../plane { distance_to_polygon, distance_to_segment, to_vec }
import ../pose { Pose }
import ../rules/clamp { Clamp, Shape }
import ../stack { Stack }
import ./room { coverage, distance_to_box, wood_grain }

const maple: Rgb = rgb(0.74, 0.42, 0.15)
const iron: Rgb = rgb(0.05, 0.045, 0.045)

// A block is cut off this far past the bundle, so that a large one still fits in a tub.
const overhang: F32 = 0.9

// `axis` is the unit vector from the center toward the tip.
data Block {
  shape: Shape,
  center: Vec2,
  axis: Vec2,
  radius: F32,
  nut: Vec2 = Vec2.zero(),
  nut_size: F32 = 0,
}

pub fn draw(edit pass: RenderPass, clamps: [Clamp], stack: Stack, pose: Pose, pixel_size: F32) {
  top_face = stack.top_face(pose)
  corners = stack.outline.corners.map(corner => top_face.to_room(corner))
  outline = gpu.Buffer.of(corners)
  pass.draw_quads(
    gpu.Buffer.of(clamps.map(clamp => Block(clamp, top_face, corners))),
    :premultiplied,
    block => Quad.square(block.center, block.radius + 2.5),
    (pixel, block) => block.color_at(pixel.position_2d(), outline.items(), pixel_size),
  )
}

// The nut goes wherever there's most wood around it.
fn Block.new(clamp: Clamp, pose: Pose, outline: [Vec2]) -> Block {
  center = pose.to_room(to_vec(clamp.center))
  reach = pose.to_room(to_vec(clamp.center) + to_vec(clamp.reach)) - center
  block = Block {
    shape: clamp.shape,
    center,
    axis: reach.normalize_or_zero(),
    radius: reach.length(),
  }

  spots = List.filled_by(
    49,
    k => center + reach.rotate(direction(F32(k) * 0.47)) * (F32((k + 11) / 12) * 0.195),
  )
  nut = spots.min_by(spot => round(block.distance_to(spot, outline) / block.radius * 40))
    else center
  Block { ..block, nut, nut_size: min(-block.distance_to(nut, outline) * 0.35, 0.9) }
}

fn Block.color_at(self, at: Vec2, outline: [Vec2], pixel_size: F32) -> Rgba {
  outside = @distance_to(at, outline)
  shadow = smoothstep(1.1, -0.4, @distance_to(at - vec2(0.5, 0.7), outline)) * 0.5

  // The bevel is lit where a step toward the light leads off the block.
  facing_light = (@distance_to(at - vec2(0.15, 0.2), outline) - outside) * 4
  bevel = facing_light * smoothstep(-0.7, -0.35, outside)
  wood = maple * (wood_grain(@to_own(at) * 1.6) * (1 + bevel * 0.45))
  black.with_alpha(shadow)
    .mix(@with_nut(wood, at, pixel_size).opaque(), coverage(outside, pixel_size))
}

fn Block.with_nut(self, wood: Rgb, at: Vec2, pixel_size: F32) -> Rgb {
  (from_nut, size) = (at - @nut, max(@nut_size, 0.01))
  wing = @axis.rotate(vec2(2.1, 0.5)) * size
  outside = min(from_nut.length() - size, distance_to_segment(from_nut, -wing, wing) - size * 0.42)
  (wood * (1 - smoothstep(size, 0, outside) * 0.3)).mix(
    iron * (1 + smoothstep(0, -size, outside) * 1.8),
    coverage(outside, pixel_size),
  )
}

fn Block.distance_to(self, at: Vec2, outline: [Vec2]) -> F32 {
  max(@distance_to_shape(at), distance_to_polygon(at, outline) - overhang)
}

// A place, measured along the block's axis and across it.
fn Block.to_own(self, at: Vec2) -> Vec2 {
  vec2((at - @center).dot(@axis), @axis.cross(at - @center))
}

// These are the outlines of rules/clamp.stet, as distances.
fn Block.distance_to_shape(self, at: Vec2) -> F32 {
  own = @to_own(at) / max(@radius, 0.001)
  (along, across) = (own.x, abs(own.y))
  @radius * match @shape {
    :disc => own.length() - 1
    :ring => abs(own.length() - 0.78) - 0.22
    :square => (abs(along) + across - 1) * 0.707
    :triangle => max(-0.5 - along, (along + across * 1.732 - 1) / 2)
    :petal => vec2(along, across + 0.9).length() - 1.345
    :stick => distance_to_box(own, vec2(0.99, 0.09), 0.02)
  }
}
