// The picture of an opened cloth, from which the panels of its bundle are cut.
import gpu
import graphics { Fragment, Frame, Sampler, Texture }
import math { pi, tau }
import shading {
  Camera2d, Quad, Rgb, Rgba, Vec2, cos, exp, gray, mix, noise, rgb, rgba, sin, smoothstep, vec2,
}
import ../plane { distance_to_segment }
import ../rules/cloth { Cloth }
import ../rules/dye { Cell, capacity }
import ../stack { Wrinkle }

const undyed: Rgb = rgb(0.9, 0.87, 0.8)

// The most of any kind of dye that a picture can show, as a number of full dips.
const deepest = 4

// A texture with a pixel for each cell, and a channel for each kind of dye.
pub fn amounts_in(cloth: Cloth) -> Texture {
  sampler = Sampler { repeats: false, srgb: false, mipmaps: false }
  graphics.create_texture(cloth.dye.cells.map(pack), cloth.binding.weave.across, sampler: sampler)
}

// The picture is larger than the board, since a small bundle is magnified.
pub fn paint(edit frame: Frame, amounts: Texture, wrinkles: [Wrinkle]) -> Texture {
  size = (min(frame.width, frame.height) * 3 / 2).clamp(256, 1536)
  frame.render_to_texture(
    size,
    size,
    undyed.opaque(),
    format: :rgba8,
    sampler: Sampler { repeats: false },
    (edit pass) => {
      pass.camera = Camera2d { top_left: Vec2.zero(), size: vec2(1, 1) }
      pass.fill(pixel => dyed_threads(amounts, pixel.uv))
      pass.draw_quads(
        gpu.Buffer.of(wrinkles),
        :multiply,
        wrinkle => Quad.stroke(wrinkle.from, wrinkle.to, 0.03),
        (pixel, wrinkle) => gray(shade_of(wrinkle, pixel.position_2d())).opaque(),
      )
    },
  )
}

fn pack(cell: Cell) -> u32 {
  to_byte(cell.blue)
    | (to_byte(cell.green) << 8)
    | (to_byte(cell.wet) << 16)
    | (to_byte(cell.loose) << 24)
}

// A square root keeps the steps between pale shades small.
fn to_byte(amount: Size) -> u32 {
  if amount == 0 { return 0 }
  u32(((F64(amount) / F64(deepest * capacity)).sqrt() * 255).to_int_clamped(0, 255))
}

// Threads are finer than cells, and each takes the dye a little differently.
fn dyed_threads(amounts: Texture, uv: Vec2) -> Rgb {
  slubs = vec2(noise(uv * vec2(30, 380)), noise(uv * vec2(380, 30) + 50)) - 0.5
  roots = softened(amounts, uv + slubs * 0.004)
  tint(roots * roots * (deepest * (1 + (slubs.x + slubs.y) * 0.22)))
    * (1 + (slubs.x + slubs.y) * 0.05)
}

// Four samples around a point round off the corners of the cells.
fn softened(amounts: Texture, uv: Vec2) -> Rgba {
  offset = vec2(0.5, 0.2) / F32(amounts.width)
  turned = offset.perpendicular()
  (
    amounts.sample(uv + offset) + amounts.sample(uv - offset) + amounts.sample(uv + turned)
      + amounts.sample(uv - turned)
  ) / 4
}

// The color without threads or wrinkles, for a cloth that's too far away to show them.
pub fn distant_color(amounts: Texture, uv: Vec2) -> Rgb {
  roots = amounts.sample(uv)
  tint(roots * roots * deepest)
}

// A cell's own color, for a picture that's made without the GPU.
pub fn color_of(cell: Cell) -> Rgb {
  amounts = rgba(F32(cell.blue), F32(cell.green), F32(cell.wet), F32(cell.loose))
  tint(amounts / F32(capacity))
}

// Each kind of dye absorbs its own share of red, green and blue light. `amounts` are in the order
// that `pack` gives.
fn tint(amounts: Rgba) -> Rgb {
  absorbed = rgb(7.5, 3.3, 1.15) * amounts.r
    + rgb(1.1, 0.64, 2.9) * amounts.g
    + rgb(0.25, 0.25, 1.3) * amounts.b
    + rgb(2.4, 1.8, 1.2) * amounts.a
    + 1
  undyed / (absorbed * absorbed)
}

// The cloth on one side of a wrinkle slopes away from the light.
fn shade_of(wrinkle: Wrinkle, at: Vec2) -> F32 {
  distance = distance_to_segment(at, wrinkle.from, wrinkle.to)
  across = (wrinkle.to - wrinkle.from).normalize_or_zero().perpendicular()
  is_shaded = (at - wrinkle.from).dot(across) * across.dot(vec2(0.6, 0.8)) > 0
  slope: F32 = if is_shaded { smoothstep(0.03, 0, distance).powi(2) } else { 0 }
  1 - slope * 0.045 - exp(-distance * 700) * 0.05
}

// The cloth's color at `uv`. Its weave fades out where it's too fine for the pixels.
pub inline fn color_at(pixel: Fragment, face: Texture, uv: Vec2) -> Rgb {
  threads = uv * 230
  visible = smoothstep(0.42, 0.24, pixel.gradients_of(threads).0.length())
  warp_on_top = 0.5 + sin(threads.x * pi) * sin(threads.y * pi) * 0.5
  ridge = mix(cos(threads.y * tau), cos(threads.x * tau), warp_on_top)
  pixel.sample(face, uv).rgb() * (1 - ridge * visible * 0.06)
}
