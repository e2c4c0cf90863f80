// A bundle, together with the shapes that are worked out from it for drawing and handling.
import shading { Vec2, vec2 }
import ./outline { Outline }
import ./panels { Panel }
import ./plane { Line, to_vec }
import ./pose { Pose }
import ./rules/bundle { Bundle, Way }
import ./rules/crease { Crease }

// Nobody could handle a bundle of more flat pieces than this.
pub const most_panels = 96

pub const toward_viewer = vec2(-0.6, -0.8)

// `count_before` and `outline_before` are as they were before the last fold.
pub type Stack {
  pub readonly bundle: Bundle,
  pub readonly panels: List<Panel>,
  pub readonly outline: Outline,
  pub readonly count_before: Size,
  pub readonly outline_before: Outline,
}
  claim @panels == panels.after(@bundle.folds)

pub fn Stack.of(bundle: Bundle) -> Stack {
  claim identical(result.bundle, bundle)

  now = panels.of(bundle)
  before = panels.after(bundle.folds[..max(bundle.folds.size - 1, 0)])
  Stack {
    bundle,
    panels: now,
    outline: Outline.around(now),
    count_before: before.size,
    outline_before: Outline.around(before),
  }
}

pub fn Stack.is_flat(self) -> Bool { @bundle.folds.is_empty() }

pub fn Stack.can_fold_again(self) -> Bool {
  @bundle.folds.size < bundle.max_folds and @panels.size < most_panels
}

// The stack after one more fold, or none if the line misses it or it would pass a limit.
pub fn Stack.folded(self, line: Line, way: Way) -> Stack? {
  claim if result is some(stack) { stack.panels.size <= 96 }

  if @is_missed_by(line) { none } else { @folded_along(line.to_crease(), way) }
}

pub fn Stack.folded_along(self, crease: Crease, way: Way) -> Stack? {
  claim if result is some(stack) { stack.panels.size <= 96 }

  var next = copy @bundle
  if not (panels.are_crossed_by(@panels, crease) and next.fold(crease, way)) { return none }
  stack = Stack.of(next)
  if stack.panels.size <= most_panels { stack } else { none }
}

pub fn Stack.is_missed_by(self, line: Line) -> Bool {
  min(@outline.reach(line.at, line.toward_flap), @outline.reach(line.at, -line.toward_flap)) < 0.01
}

pub fn Stack.would_have_too_many_panels(self, line: Line) -> Bool {
  not @is_missed_by(line) and panels.count_if_folded(@panels, line.to_crease()) > most_panels
}

// Each layer is drawn a little up and to the left of the last, so that the stack shows.
pub fn stacking(rank: Int, count: Int, scale: F32) -> Vec2 {
  spacing = min(0.0016, 0.02 / F32(count)) * scale
  toward_viewer * ((F32(rank) - F32(count - 1) / 2) * spacing)
}

// Where the top layer is seen, and so the blocks that are on it.
pub fn Stack.top_face(self, pose: Pose) -> Pose {
  Pose { ..pose, at: pose.at + stacking(@panels.size - 1, @panels.size, pose.scale) }
}

// A line that a fold has pressed into the cloth, where it is on the opened cloth.
pub data Wrinkle { from: Vec2, to: Vec2 }

pub fn Wrinkle.is_near_the_cloth(self) -> Bool {
  (@from - 0.5).length() < 1 and (@to - 0.5).length() < 1
}

pub fn Wrinkle.is_same_as(self, other: Wrinkle) -> Bool {
  gap = min(
    (@from - other.from).length() + (@to - other.to).length(),
    (@from - other.to).length() + (@to - other.from).length(),
  )
  gap < 0.01
}

// The last fold leaves one in each layer that it bends.
pub fn Stack.newest_wrinkles(self) -> List<Wrinkle> {
  fold = @bundle.folds.last() else return []
  @panels.filter(panel => fold.has_lifted(panel.height)).filter_map(panel => {
    [from, .., to] = panel.corners.filter(
      corner => fold.crease.depth(corner).abs() <= 2 * panels.sliver
    ) else return none
    Wrinkle { from: to_vec(panel.home_of(from, @bundle)), to: to_vec(panel.home_of(to, @bundle)) }
  })
}
