// The washing line, and the pieces that stir on it in the breeze.
import gpu
import graphics { RenderPass, Texture }
import shading { Quad, Rgba, Vec2, black, cos, sin, smoothstep, vec2 }
import ../layout { Layout }
import ../washing { Hung, line_at }
import ./cord
import ./face
import ./room { coverage, distance_to_box }

// `slope` is how steeply the line runs where the piece hangs.
data Sheet { at: Vec2, size: F32, slope: F32, time: F32, pixel_size: F32 }

pub fn draw_line(edit pass: RenderPass, layout: Layout, pixel_size: F32) {
  places = List.filled_by(25, k => line_at(F32(k) / 24, layout))
  cord.draw(edit pass, places, pixel_size)
  cord.draw_nails(edit pass, [layout.line_start, layout.line_end], pixel_size)
}

pub fn draw_piece(
  edit pass: RenderPass,
  hung: Hung,
  amounts: Texture,
  layout: Layout,
  time: F32,
  pixel_size: F32,
) {
  along =
    ((hung.at.x - layout.line_start.x) / (layout.line_end.x - layout.line_start.x)).clamp(0, 1)
  step = line_at(along + 0.01, layout) - line_at(along - 0.01, layout)
  sheet = Sheet {
    at: hung.at,
    size: hung.size,
    slope: step.y / step.x * (20 / hung.size).powi(2),
    time,
    pixel_size,
  }

  pass.draw_quads(
    gpu.Buffer.of([sheet]),
    :premultiplied,
    it => Quad.square(it.at + vec2(0, it.size / 2), it.size * 0.6 + 3),
    (pixel, it) => it.color_at(pixel.position_2d(), amounts),
  )

  if hung.is_pegged() {
    to_peg = vec2(1, sheet.slope) * (hung.size * 0.42)
    cord.draw_pegs(edit pass, [hung.at - to_peg, hung.at + to_peg], pixel_size)
  }
}

// The angle of the wave that's running through the cloth at a place.
fn Sheet.wave(self, at: Vec2) -> F32 { (at.x + at.y * 0.3) / @size * 9 - @time * 1.7 }

// The point of the cloth that's seen at a place. The lower down, the more the breeze moves it.
fn Sheet.uv_at(self, at: Vec2) -> Vec2 {
  from_top = (at - @at) / @size
  still = vec2(from_top.x + 0.5, from_top.y - from_top.x * @slope)
  gust = sin(@time * 0.8 - @at.x * 0.04) * 0.035
  still + vec2(gust + cos(@wave(at)) * 0.012, sin(@wave(at)) * 0.014) * still.y
}

fn Sheet.color_at(self, at: Vec2, amounts: Texture) -> Rgba {
  uv = @uv_at(at)
  color = face.distant_color(amounts, uv) * (0.95 + cos(@wave(at)) * uv.y * 0.13)
  shadow = smoothstep(1.2, -0.8, @outside(@uv_at(at - vec2(0.6, 0.6) * (1 + uv.y)))) * 0.45
  black.with_alpha(shadow).mix(color.opaque(), coverage(@outside(uv), @pixel_size))
}

fn Sheet.outside(self, uv: Vec2) -> F32 { distance_to_box(uv - 0.5, vec2(0.5, 0.5), 0) * @size }
