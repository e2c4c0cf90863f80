// The vat and the rinse, seen through their glass. The liquid is drawn both behind a bundle and,
// more thinly, in front of it.
import gpu
import graphics { RenderPass }
import shading {
  Quad, Rgb, Rgba, Vec2, abs, black, exp, floor, fract, mix, noise, random, rgb, saturate, sin,
  smoothstep, vec2, white,
}
import ../layout { Layout, Tank }
import ../tub { Tub }
import ../water { Water, ripple_count }
import ./room { coverage, distance_to_box, over, wood_grain }

const indigo: Rgb = rgb(0.006, 0.016, 0.09)
const copper: Rgb = rgb(0.5, 0.17, 0.16)

// All that a tub's shaders need. `heights` are its ripples.
pub data Look {
  tub: Tub,
  tank: Tank,
  heights: [F32; ripple_count],
  murk: F32,
  time: F32,
  pixel_size: F32,
}

pub fn looks(layout: Layout, water: Water, time: F32, pixel_size: F32) -> gpu.Buffer<Look> {
  gpu.Buffer.of(Tub.all.map(tub => {
    var heights: [F32; ripple_count] = [0; ripple_count]
    for k, height in water.ripples(tub).heights { heights[k] = height }
    Look { tub, tank: layout.tank(tub), heights, murk: water.murk, time, pixel_size }
  }))
}

pub fn draw_backs(edit pass: RenderPass, tubs: gpu.Buffer<Look>) {
  pass.draw_quads(
    tubs,
    :premultiplied,
    look => look.quad(),
    (pixel, look) => look.back(pixel.position_2d()),
  )
}

pub fn draw_fronts(edit pass: RenderPass, tubs: gpu.Buffer<Look>) {
  pass.draw_quads(
    tubs,
    :premultiplied,
    look => look.quad(),
    (pixel, look) => look.front(pixel.position_2d()),
  )
}

fn Look.center(self) -> Vec2 { vec2(@tank.middle(), (@tank.rim + @tank.floor) / 2) }

fn Look.half_size(self) -> Vec2 { vec2(@tank.right - @tank.left, @tank.floor - @tank.rim) / 2 }

fn Look.quad(self) -> Quad { Quad.rectangle(@center(), @half_size() * 2 + 10, 0) }

fn Look.outside(self, at: Vec2) -> F32 { distance_to_box(at - @center(), @half_size(), 0.3) }

// How far below the rippling surface a place is.
fn Look.depth(self, at: Vec2) -> F32 {
  along = saturate((at.x - @tank.left) / (@tank.right - @tank.left)) * (ripple_count - 1.001)
  k = along.to_int_clamped(0, ripple_count - 2)
  swell = sin(at.x * 0.35 + @time * 1.3) * 0.08
  at.y - @tank.surface() - mix(@heights[k], @heights[k + 1], fract(along)) - swell
}

fn Look.back(self, at: Vec2) -> Rgba {
  shadow =
    smoothstep(3, -1.5, @outside(at - vec2(1.6, 0.8))) * smoothstep(0.3, 0, at.y - @tank.floor)
  depth = @depth(at)
  liquid = if @tub is :vat { @liquor(at, depth) } else { @clear_water(at, depth) }
  glass = rgb(0.5, 0.6, 0.55).opaque() * 0.2
  (black.opaque() * (shadow * 0.35)).mix(
    glass.mix(liquid.opaque(), coverage(-depth, @pixel_size)),
    coverage(@outside(at), @pixel_size),
  )
}

// Shafts of sunlight, which slant down from the surface.
fn Look.shafts(self, at: Vec2, depth: F32) -> F32 {
  across = at.x - depth * 0.4
  noise(vec2(across * 0.22, @time * 0.3)) * noise(vec2(across * 0.6 + 9, @time * 0.45))
    * exp(-max(depth, 0) * 0.05)
}

// Indigo dissolves only without air, so a vat is yellow-green under its blue skin.
fn Look.liquor(self, at: Vec2, depth: F32) -> Rgb {
  eddy = noise(at * 0.11 + vec2(@time * 0.06, 0))
  wisps = noise(vec2(at.x * 0.4 + eddy * 5, at.y * 0.09 - @time * 0.08))
  body = rgb(0.2, 0.24, 0.015)
    .mix(rgb(0.008, 0.04, 0.02), saturate(depth / 33 + (eddy - 0.5) * 0.3).sqrt())
  sediment = smoothstep(2.6, 1.8, @tank.floor - at.y - noise(vec2(at.x * 0.2, 0)) * 2.2)
  (body + rgb(0.3, 0.26, 0.02) * @shafts(at, depth))
    .mix(rgb(0.004, 0.04, 0.08), saturate(wisps * 1.7 - 0.45 - depth * 0.07))
    .mix(rgb(0.012, 0.016, 0.02), sediment * 0.85)
}

fn Look.water_color(self) -> Rgb {
  absorbed = rgb(2.4, 1.3, 0.35) * @murk + 1
  rgb(0.36, 0.58, 0.56) / (absorbed * absorbed)
}

fn Look.clear_water(self, at: Vec2, depth: F32) -> Rgb {
  @water_color() * (1.05 - depth * 0.015 + @shafts(at, depth) * 0.7)
}

fn Look.front(self, at: Vec2) -> Rgba {
  depth = @depth(at)
  inside = coverage(@outside(at), @pixel_size)
  haze = if @tub is :vat {
    rgb(0.06, 0.11, 0.01).opaque() * 0.42
  } else {
    @water_color().opaque() * 0.22
  }

  liquid = over(white.opaque() * @bubbles(at), haze) * coverage(-depth, @pixel_size)
  over(@frame(at), over(@glint(at), over(@skin(at, depth), liquid)) * inside)
}

// The bright rims of a few small bubbles, each rising in a column of its own.
fn Look.bubbles(self, at: Vec2) -> F32 {
  column = floor(at.x / 2.6).to_int_clamped()
  (luck, size) = (random(column), 0.12 + random(column +% 99) * 0.22)
  height = (1 - fract(luck * 7 + @time * (0.03 + size * 0.2))) * 80
  center = vec2((F32(column) + 0.5) * 2.6 + sin(height * 0.8) * 0.4, @tank.rim + height)
  smoothstep(0.13, 0, abs((at - center).length() - size)) * (if @tub is :vat { 0.22 } else { 0.3 })
}

// Where the vat meets the air it has a coppery skin, and a heap of blue froth that dyers call its
// flower.
fn Look.skin(self, at: Vec2, depth: F32) -> Rgba {
  if @tub is :rinse {
    return white.opaque() * (smoothstep(0.35, 0, abs(depth)) * 0.55)
  }

  sheen =
    smoothstep(0.4, 0.8, noise(vec2(at.x * 0.25, @time * 0.2))) * smoothstep(0.35, 0, abs(depth))
  var color = indigo.mix(copper, sheen).opaque() * coverage(abs(depth - 0.3) - 0.55, @pixel_size)
  if depth < -4.5 or depth > 1.5 or at.x > @tank.left + 14 { return color }
  for k in 0..30 {
    spread = random(k) * 2 - 1
    center = vec2(@tank.left + 6.2 + spread * 5.5, (spread * spread - 1) * (1 - F32(k) / 28) * 3)
    radius = 0.45 + random(k +% 40) * 0.6 + sin(@time * 0.7 + F32(k)) * 0.05
    color = over(@froth((vec2(at.x, depth) - center) / radius, radius), color)
  }

  color
}

// One bubble of the froth. `offset` is measured in its radii.
fn Look.froth(self, offset: Vec2, radius: F32) -> Rgba {
  rim = smoothstep(0.5, 1, offset.length())
  shine = smoothstep(0.3, 0.05, (offset + 0.38).length())
  color = indigo.mix(rgb(0.05, 0.09, 0.35).mix(copper, saturate(offset.x)), rim * 0.7) + shine * 0.5
  color.opaque() * coverage((offset.length() - 1) * radius, @pixel_size)
}

fn Look.glint(self, at: Vec2) -> Rgba {
  across = at.x - @tank.right + (at.y - @tank.rim) * 0.35
  streaks = smoothstep(2.2, 1.6, abs(across + 6)) + smoothstep(0.6, 0.3, abs(across + 10))
  white.opaque() * (streaks * 0.035)
}

// Two posts and a sill of dark wood hold the glass, whose top edge catches the light.
fn Look.frame(self, at: Vec2) -> Rgba {
  from_center = at - @center()
  post = distance_to_box(
    vec2(abs(from_center.x) - @half_size().x, from_center.y + 0.3),
    vec2(0.8, @half_size().y + 0.3),
    0.3,
  )
  sill = distance_to_box(
    vec2(from_center.x, at.y - @tank.floor + 0.6),
    vec2(@half_size().x + 1.3, 0.7),
    0.3,
  )
  outside = min(post, sill)
  grain = wood_grain(if post < sill { vec2(at.y, at.x) } else { at })
  wood = rgb(0.11, 0.05, 0.022) * (grain * (1 + smoothstep(0, -0.7, outside) * 0.6))
  lip = smoothstep(0.22, 0.05, abs(at.y - @tank.rim)) * coverage(@outside(at) - 0.3, @pixel_size)
  (rgb(0.75, 0.9, 0.85).opaque() * (lip * 0.6)).mix(wood.opaque(), coverage(outside, @pixel_size))
}
