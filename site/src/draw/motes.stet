// Drips, and the clouds of loose dye that a rinse takes off.
import gpu
import graphics { RenderPass }
import shading { Quad, Rgba, Vec2, noise, rgb, smoothstep, vec2 }
import ../layout { Tank }
import ../water { Mote, cloud_seconds }

pub fn draw(edit pass: RenderPass, motes: [Mote], rinse: Tank) {
  pass.draw_quads(gpu.Buffer.of(motes), :alpha, quad_of, (pixel, mote) => {
    from_center = (pixel.uv - 0.5).length() * 2
    match mote.kind {
      :drip(:vat) => rgb(0.02, 0.12, 0.06).with_alpha(smoothstep(1, 0.7, from_center))
      :drip(:rinse) => rgb(0.6, 0.8, 0.9).with_alpha(smoothstep(1, 0.7, from_center) * 0.8)
      :cloud => cloud(pixel.position_2d(), from_center, mote.age / cloud_seconds, rinse)
    }
  })
}

fn quad_of(mote: Mote) -> Quad {
  if mote.kind is :cloud { return Quad.square(mote.at, 1.5 + mote.age * 2.2) }
  Quad.rectangle(mote.at, vec2(0.7, 0.8 + mote.velocity.y * 0.015), 0)
}

// `life` runs from 0.0 to 1.0. A cloud stays inside the water.
fn cloud(at: Vec2, from_center: F32, life: F32, rinse: Tank) -> Rgba {
  curls = noise(at * 0.5 + noise(at * 0.23 + life) * 3)
  in_water =
    min(min(at.x - rinse.left, rinse.right - at.x), min(at.y - rinse.surface(), rinse.floor - at.y))
  strength = smoothstep(1, 0, from_center) * smoothstep(0, 0.1, life) * (1 - life)
    * smoothstep(0, 0.5, in_water)
  rgb(0.01, 0.05, 0.25).with_alpha(strength * curls * 0.4)
}
