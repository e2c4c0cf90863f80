// How a bundle is placed in the dye house.
import shading { Vec2, direction, mix }
import ./layout { Layout, cloth_size }
import ./outline { Outline }

// The bundle's point `pivot` is at the place `at`, and the rest is turned and scaled about it.
pub data Pose { pivot: Vec2, at: Vec2, angle: F32 = 0, scale: F32 }

// In the middle of the board, where a small bundle is magnified so that it's easy to work on.
pub fn Pose.on_board(layout: Layout, outline: Outline) -> Pose {
  (low, high) = outline.bounds()
  extent = max(high.x - low.x, high.y - low.y)
  magnified = min(extent.pow(-0.7), 1 / extent)
  Pose { pivot: low.mix(high, 0.5), at: layout.board, scale: cloth_size * magnified }
}

pub fn Pose.to_room(self, point: Vec2) -> Vec2 {
  @at + (point - @pivot).rotate(direction(@angle)) * @scale
}

pub fn Pose.to_bundle(self, place: Vec2) -> Vec2 {
  @pivot + (place - @at).rotate(direction(-@angle)) / @scale
}

// The same placing, described from another of the bundle's points.
pub fn Pose.about(self, pivot: Vec2) -> Pose { Pose { ..self, pivot, at: @to_room(pivot) } }

pub fn Pose.toward(self, goal: Pose, part: F32) -> Pose {
  from = @about(goal.pivot)
  Pose {
    pivot: goal.pivot,
    at: from.at.mix(goal.at, part),
    angle: mix(from.angle, goal.angle, part),
    scale: mix(from.scale, goal.scale, part),
  }
}
