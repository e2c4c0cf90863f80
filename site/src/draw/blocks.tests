import ../plane { to_point }
import ../rules/bundle { is_on_cloth, width }
import ../rules/crease { Point }

type Coordinate = Int where 0 <= it < width
type Radius = Int where 400 <= it <= 8000

// Whether a clamp covers a point, or none if the point is within about a hundredth of the radius of
// its outline, where the corners of a stick are drawn rounded.
fn clearly_covers(clamp: Clamp, point: Point, radius: Int) -> Bool? {
  gap = radius / 200
  around = List.filled_by(25, k => {
    clamp.covers(Point { x: point.x + (k % 5 - 2) * gap, y: point.y + (k / 5 - 2) * gap })
  })

  if around.all(it => it == around[0]) { around[0] } else { none }
}

// This runs the shader on the CPU. A shadow is at most half opaque, and wood is solid.
fn expect_drawn_as_it_clamps(shape: Shape, center: Point, radius: Int, turn: F32, pose: Pose) {
  clamp = Clamp { shape, center, reach: to_point(direction(turn) * (F32(radius) / F32(width))) }
  outline = [vec2(0, 0), vec2(1, 0), vec2(1, 1), vec2(0, 1)].map(corner => pose.to_room(corner))
  block = Block(clamp, pose, outline)
  for row in -22..=22 {
    for column in -22..=22 {
      point = Point { x: center.x + column * radius / 20, y: center.y + row * radius / 20 }
      if not is_on_cloth(point) { continue }
      is_covered = clearly_covers(clamp, point, radius) else continue
      opacity = block.color_at(pose.to_room(to_vec(point)), outline, 0.001).a
      expect if is_covered { opacity > 0.99 } else { opacity <= 0.5 }
    }
  }
}

test "a block is drawn over just the cloth that it keeps the dye out of" {
  pose = Pose { pivot: vec2(0.5, 0.5), at: vec2(48, 51), scale: 80 }
  center = Point { x: 8000, y: 9000 }
  expect_drawn_as_it_clamps(each(Shape.all), center, 5000, each(0, 0.6, 2, 4.5), pose)
}

test "so it is at any size and angle, past the hem, and on a bundle that's swaying" (
  shape: Shape,
  center: [Coordinate; 2],
  radius: Radius,
  turns: [u8; 2],
  scale: u8,
) {
  pose = Pose { pivot: vec2(1, 0), at: vec2(120, 30), angle: F32(turns[0]), scale: 20 + F32(scale) }
  expect_drawn_as_it_clamps(
    shape,
    Point { x: center[0], y: center[1] },
    radius,
    F32(turns[1]),
    pose,
  )
}
