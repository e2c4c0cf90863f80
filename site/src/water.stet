// Ripples, drips and clouds in the tubs. These are only for show, and carry none of the dye.
import random { Rng }
import shading { Vec2, mix, vec2 }
import ./bench { Bench }
import ./layout { Layout, Tank }
import ./plane { easing }
import ./tub { Tub }

pub const ripple_count = 48
const gravity: F32 = 140

// The surface of a tub from left to right, as distances below its level.
pub type Ripples {
  pub readonly heights: List<F32> = List.filled(ripple_count, 0),
  speeds: List<F32> = List.filled(ripple_count, 0),
}

fn Ripples.push(edit self, tank: Tank, x: F32, speed: F32) {
  along = (x - tank.left) / (tank.right - tank.left) * ripple_count
  k = along.to_int_clamped(1, ripple_count - 2)
  for (at, share) in [(k - 1, 0.5), (k, 1.0), (k + 1, 0.5)] { @speeds[at] += speed * F32(share) }
}

fn Ripples.step(edit self, seconds: F32) {
  for k, height in @heights {
    bend = @heights[max(k - 1, 0)] + @heights[min(k + 1, ripple_count - 1)] - 2 * height
    @speeds[k] += (bend * 500 - height * 14 - @speeds[k] * 2.2) * seconds
  }

  for k, speed in @speeds { @heights[k] += speed * seconds }
}

// A drip falls from a wet bundle, and a cloud drifts off one that's being rinsed.
pub type Kind = drip(Tub) | cloud
pub data Mote { kind: Kind, at: Vec2, velocity: Vec2, age: F32 = 0 }
pub const cloud_seconds: F32 = 3

// `murk` is how blue the rinse looks. `wetness` fades from 1.0 once a bundle leaves `last_tub`.
pub type Water {
  pub readonly vat: Ripples = Ripples {},
  pub readonly rinse: Ripples = Ripples {},
  pub readonly motes: List<Mote> = [],
  pub readonly murk: F32 = 0,
  wetness: F32 = 0,
  last_tub: Tub = :vat,
  last_place: Vec2 = Vec2.zero(),
  last_rinsed: Int = 0,
  rng: Rng = random.new(1),
}

pub fn Water.new() -> Water { Water {} }

pub fn Water.ripples(self, tub: Tub) -> edit Ripples {
  if tub is :vat { @vat } else { @rinse }
}

pub fn Water.step(edit self, bench: Bench, layout: Layout, seconds: F32) {
  if bench.immersion(layout) is some((tub, _)) {
    @stir(bench, tub, layout.tank(tub))
  } else {
    @drip(bench, seconds)
  }

  rinsed = bench.piece.cloth.dye.rinse
  @murk = mix(@murk, F32(rinsed) / F32(bench.piece.supply()) * 80, easing(1.2, seconds))
  (@last_place, @last_rinsed) = (bench.pose.at, rinsed)
  @move_motes(layout, seconds)
  @vat.step(seconds)
  @rinse.step(seconds)
}

fn Water.chance(edit self) -> F32 { F32(@rng.float()) }

fn Water.stir(edit self, bench: Bench, tub: Tub, tank: Tank) {
  (@wetness, @last_tub) = (1, tub)
  outline = bench.piece.stack.outline
  somewhere = bench.pose.to_room(outline.middle().mix(outline.corner(@rng.below(12)), @chance()))
  moved = bench.pose.at - @last_place
  speed = (moved.y + moved.x.abs()).clamp(-1, 1) * 5 + (@chance() - 0.5) * 1.2
  @ripples(tub).push(tank, somewhere.x, speed)

  is_shedding = bench.piece.cloth.dye.rinse - @last_rinsed > bench.piece.supply() / 400_000
  if is_shedding and somewhere.y > tank.surface() {
    velocity = vec2(@chance() - 0.5, @chance() - 0.35) * 20
    @motes.push(Mote { kind: :cloud, at: somewhere, velocity })
  }
}

fn Water.drip(edit self, bench: Bench, seconds: F32) {
  @wetness = max(@wetness - seconds * 0.7, 0)
  if bench.hand is none or @chance() >= @wetness * 0.3 { return }
  corners = bench.piece.stack.outline.corners.map(corner => bench.pose.to_room(corner))
  lowest = corners.max_by(corner => corner.y) else never
  @motes.push(Mote { kind: :drip(@last_tub), at: lowest, velocity: vec2((@chance() - 0.5) * 5, 6) })
}

fn Water.move_motes(edit self, layout: Layout, seconds: F32) {
  var kept = List<Mote>()
  for mote in replace(edit @motes, []) {
    velocity = if mote.kind is :cloud {
      mote.velocity * (1 - seconds)
    } else {
      mote.velocity + vec2(0, gravity * seconds)
    }

    moved = Mote { ..mote, at: mote.at + velocity * seconds, velocity, age: mote.age + seconds }
    if mote.kind is :cloud {
      if moved.age < cloud_seconds { kept.push(moved) }
    } else if layout.tub_under(moved.at) is some(tub) and moved.at.y > layout.tank(tub).surface() {
      @ripples(tub).push(layout.tank(tub), moved.at.x, 5)
    } else if moved.at.y < layout.vat.floor {
      kept.push(moved)
    }
  }

  @motes = kept
}
