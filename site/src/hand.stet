// Carrying a bundle. It hangs from the point where it's gripped, so the far side goes in first.
import math { pi, tau }
import shading { Vec2, clamp, direction, mix, modulo, vec2 }
import ./layout { Layout, Tank, cloth_size }
import ./outline { Outline, bounds_of }
import ./plane { Line, easing }
import ./pose { Pose }
import ./tub { Tub }

// A bundle is shown no wider than this while it's carried, so that it fits in either tub.
const carried_size: F32 = 33

// The gap that's kept between a bundle and the glass, or a liquid that it has to stay out of.
const clearance: F32 = 1.5

// A bundle that has to stay in the liquid comes no nearer than this to leaving it.
const least_depth: F32 = 0.1

// A bundle's end can sway across the surface. The dyer's hand gives way to keep it on one side.
pub type Hold = loose | out_of_liquid | in_liquid

// `grip` is a point of the bundle, and `goal` is the place in the room that it's being taken to.
// `within` is the tub whose walls the bundle is between, whether or not it's reached the liquid.
pub type Hand {
  pub readonly grip: Vec2,
  pub goal: Vec2,
  pub readonly is_letting_go: Bool = false,
  pub hold: Hold = :loose,
  pub readonly within: Tub? = none,
  spin: F32 = 0,
}

pub fn Hand.new(grip: Vec2, goal: Vec2, within: Tub?) -> Hand { Hand { grip, goal, within } }

// A bundle that's been kept in the liquid is now lifted out, and mustn't sway back in.
pub fn Hand.let_go(edit self) {
  @is_letting_go = true
  if @hold is :in_liquid { @hold = :out_of_liquid }
}

pub fn carried_scale(outline: Outline) -> F32 {
  min(carried_size / outline.diameter(), cloth_size * 2)
}

// Moves the bundle toward the goal, by a way that doesn't pass through a tub's wall.
pub fn Hand.carry(edit self, edit pose: Pose, outline: Outline, layout: Layout, seconds: F32) {
  pose = pose.about(@grip)
  was_lowest = pose.at.y + extent(pose, outline).1.y
  pose.scale = mix(pose.scale, carried_scale(outline), easing(7, seconds))
  from = pose.at
  pose.at = from.mix(@next_stop(pose, outline, layout), easing(7, seconds))
  @sway(edit pose, outline, (pose.at.x - from.x) / seconds, seconds)

  (low, high) = extent(pose, outline)
  pose.at.y += @give(was_lowest, pose.at.y + high.y, layout.surface())
  if pose.at.y + high.y < layout.rim() {
    @within = Tub.all.first_where(tub => {
      tank = layout.tank(tub)
      tank.left < pose.at.x + low.x and pose.at.x + high.x < tank.right
    })
  } else if @within is some(tub) {
    pose.at = held_inside(layout.tank(tub), pose.at, low, high)
  }
}

// How far down the hand has to move to keep its hold, as the bundle's lowest point goes from one
// height to another.
fn Hand.give(self, from: F32, to: F32, surface: F32) -> F32 {
  is_in = @within is not none and from > surface
  match @hold {
    :loose => 0
    :out_of_liquid => min(max(from, surface - clearance) - to, 0)
    :in_liquid => if is_in { max(surface + least_depth - to, 0) } else { 0 }
  }
}

// Whether the hand has let go, and has the bundle clear of the tubs.
pub fn Hand.is_done(self, pose: Pose, outline: Outline, layout: Layout) -> Bool {
  @is_letting_go and (@within is none or pose.at.y + extent(pose, outline).1.y < layout.rim())
}

// The corners of the box around a bundle, measured from its pivot.
fn extent(pose: Pose, outline: Outline) -> (Vec2, Vec2) {
  bounds_of(outline.corners.map(corner => pose.to_room(corner) - pose.at))
}

// A bundle goes over a rim before it goes into a tub, or out of one.
fn Hand.next_stop(self, pose: Pose, outline: Outline, layout: Layout) -> Vec2 {
  (low, high) = extent(pose, outline)
  wanted = if @is_letting_go { none } else { layout.tub_under(@goal) }
  over_the_rim = vec2(@goal.x, min(@goal.y, layout.rim() - high.y - 2 * clearance))
  tub = wanted else return if @within is none { @goal } else { over_the_rim }
  held_inside(layout.tank(tub), if @within == tub { @goal } else { over_the_rim }, low, high)
}

fn held_inside(tank: Tank, at: Vec2, low: Vec2, high: Vec2) -> Vec2 {
  x = min(max(at.x, tank.left + clearance - low.x), tank.right - clearance - high.x)
  vec2(x, min(at.y, tank.floor - clearance - high.y))
}

// The bundle is a pendulum, which trails behind a moving hand, and which a tub calms.
fn Hand.sway(edit self, edit pose: Pose, outline: Outline, speed: F32, seconds: F32) {
  arm = outline.middle() - @grip
  at_rest = pi / 2 - arm.y.atan2(arm.x) + clamp(speed * 0.004, -0.6, 0.6)
  leverage = min(arm.length() / outline.diameter() * 8, 1)
  drag: F32 = if @within is none { 5 } else { 9 }
  @spin += (shortest_turn(at_rest - pose.angle) * 45 * leverage - @spin * drag) * seconds
  pose.angle = shortest_turn(pose.angle + @spin * seconds)
}

fn shortest_turn(angle: F32) -> F32 { modulo(angle + pi, tau) - pi }

// The tub's surface, as a line across the bundle, or none if the bundle isn't in any liquid.
pub fn Hand.waterline(self, pose: Pose, outline: Outline, layout: Layout) -> Line? {
  surface = vec2(pose.at.x, layout.tank(try @within).surface())
  line = Line { at: pose.to_bundle(surface), toward_flap: direction(pi / 2 - pose.angle) }
  if outline.reach(line.at, line.toward_flap) > 0 { line } else { none }
}
