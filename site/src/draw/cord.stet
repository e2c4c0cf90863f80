// Cord, and the pegs that hold cloth to it.
import gpu
import graphics { RenderPass }
import shading { Quad, Vec2, abs, black, rgb, sin, smoothstep, vec2 }
import ../plane { distance_to_segment }
import ./room { coverage, distance_to_box, wood_grain }

const cord_radius: F32 = 0.17
const peg_size = vec2(1.3, 4.4)

// A cord through some places.
pub fn draw(edit pass: RenderPass, places: [Vec2], pixel_size: F32) {
  lengths =
    List.filled_by(max(places.size - 1, 0), k => Length { from: places[k], to: places[k + 1] })
  pass.draw_quads(
    gpu.Buffer.of(lengths),
    :alpha,
    it => Quad.stroke(it.from, it.to, 0.6),
    (pixel, it) => {
      at = pixel.position_2d()
      twist = 1 + sin((at.x + at.y) * 7) * 0.25
      outside = distance_to_segment(at, it.from, it.to) - cord_radius
      (rgb(0.2, 0.11, 0.045) * twist).with_alpha(coverage(outside, pixel_size))
    },
  )
}

data Length { from: Vec2, to: Vec2 }

// Upright pegs, with their jaws at these places.
pub fn draw_pegs(edit pass: RenderPass, places: [Vec2], pixel_size: F32) {
  centers = gpu.Buffer.of(places.map(place => place - vec2(0, 0.7)))
  pass.draw_quads(
    centers,
    :premultiplied,
    center => Quad.square(center, 3.4),
    (pixel, center) => {
      at = pixel.position_2d() - center
      shadow = smoothstep(0.6, -0.3, distance_to_box(at - vec2(0.3, 0.4), peg_size / 2, 0.4)) * 0.35
      spring = smoothstep(0.3, 0.2, abs(at.y + 0.2))
      wood = rgb(0.62, 0.38, 0.14) * (wood_grain(vec2(at.y, at.x) * 3) - at.x * 0.3)
      black.with_alpha(shadow).mix(
        wood.mix(rgb(0.1, 0.1, 0.1), spring).opaque(),
        coverage(distance_to_box(at, peg_size / 2, 0.4), pixel_size),
      )
    },
  )
}

pub fn draw_nails(edit pass: RenderPass, places: [Vec2], pixel_size: F32) {
  pass.draw_quads(
    gpu.Buffer.of(places),
    :alpha,
    center => Quad.square(center, 1),
    (pixel, center) => {
      at = pixel.position_2d() - center
      (rgb(0.06, 0.05, 0.05) * (1.2 - at.x - at.y)).with_alpha(
        coverage(at.length() - 0.65, pixel_size)
      )
    },
  )
}
