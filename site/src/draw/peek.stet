// While a bundle is away from the board, the board shows it as it would look if it were opened.
import gpu
import graphics { RenderPass, Texture }
import shading { Quad, Vec2, abs, fract, step, vec2, white }
import ../layout { cloth_size }
import ./face
import ./room { coverage, distance_to_box, over }

// It has a dashed outline and no shadow, so that nobody takes it for a second cloth.
pub fn draw(edit pass: RenderPass, picture: Texture, center: Vec2, opacity: F32, pixel_size: F32) {
  if opacity < 0.01 { return }
  pass.draw_quads(
    gpu.Buffer.of([center]),
    :premultiplied,
    it => Quad.square(it, cloth_size / 2 + 2),
    (pixel, it) => {
      at = pixel.position_2d() - it
      outside = distance_to_box(at, vec2(cloth_size, cloth_size) / 2, 0)
      cloth = face.color_at(pixel, picture, at / cloth_size + 0.5).opaque()
        * coverage(outside, pixel_size)
      dashes =
        coverage(abs(outside - 1.2) - 0.12, pixel_size) * step(0.4, fract((at.x + at.y) / 2.5))
      over(white.opaque() * (dashes * 0.7), cloth * 0.97) * opacity
    },
  )
}
