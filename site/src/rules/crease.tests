fn point(x: Int, y: Int) -> Point { Point { x, y } }

fn line(from: Point, to: Point) -> Crease { Crease.through(from, to) else panic("no line") }

test "upright, level and diagonal creases mirror exactly" {
  expect line(point(10, 0), point(10, 5)).mirror(point(3, 7)) == point(17, 7)
  expect line(point(0, 10), point(5, 10)).mirror(point(3, 7)) == point(3, 13)
  expect line(point(0, 0), point(5, 5)).mirror(point(3, 7)) == point(7, 3)
  expect line(point(0, 20), point(20, 0)).mirror(point(3, 7)) == point(13, 17)
}

test "the flap is on the walker's right, whichever way the line runs" (x: i8, y: i8) {
  (dx, dy) = (Int(x) * 10, Int(y) * 10)
  crease = Crease.through(point(0, 0), point(dx, dy)) else return
  expect crease.lifts(point(-dy, dx))
  expect not crease.lifts(point(dy, -dx))
}

type Coordinate = Int where 0 <= it <= 16_384

// The cloth is 16,384 units wide, so this is an eighth of a cell.
test "an image is within 8 units of the true one, at any angle" (
  xs: [Coordinate; 3],
  ys: [Coordinate; 3],
) {
  crease = Crease.through(point(xs[0], ys[0]), point(xs[1], ys[1])) else return
  (dx, dy) = (F64(xs[1] - xs[0]), F64(ys[1] - ys[0]))
  away = 2.0 * (F64(ys[2] - ys[0]) * dx - F64(xs[2] - xs[0]) * dy) / (dx * dx + dy * dy)
  image = crease.mirror(point(xs[2], ys[2]))
  expect (F64(image.x - xs[2]) - away * dy).abs() <= 8.0
  expect (F64(image.y - ys[2]) + away * dx).abs() <= 8.0
}

test "a crease is sound until its skew is changed" (x: i16, y: i16) {
  crease = Crease.through(Point { x: 9, y: 4000 }, Point { x, y }) else return
  expect crease.is_sound()
  expect not Crease { ..crease, skew: if crease.skew == 0 { 1 } else { 0 } }.is_sound()
}
