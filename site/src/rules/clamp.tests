// A clamp that points down the page, as rows of text.
fn picture(shape: Shape) -> List<Text> {
  clamp = Clamp { shape, center: Point { x: 300, y: 300 }, reach: Point { x: 0, y: 330 } }
  List.filled_by(7, row => {
    marks = List.filled_by(7, column => clamp.covers(Point { x: column * 100, y: row * 100 }))
    marks.map(is_covered => if is_covered { "#" } else { "." }).join("")
  })
}

test "each shape covers its own outline, turned the way that it reaches" {
  expect picture(:disc)
    == ["..###..", ".#####.", "#######", "#######", "#######", ".#####.", "..###.."]
  expect picture(:ring)
    == ["..###..", ".#####.", "##...##", "##...##", "##...##", ".#####.", "..###.."]
  expect picture(:square)
    == ["...#...", "..###..", ".#####.", "#######", ".#####.", "..###..", "...#..."]
  expect picture(:triangle)
    == [".......", ".......", ".#####.", "..###..", "..###..", "...#...", "...#..."]
  expect picture(:petal)
    == ["...#...", "...#...", "..###..", "..###..", "..###..", "...#...", "...#..."]
  expect picture(:stick) == List.filled(7, "...#...")
}

test "a clamp of no size covers nothing" (shape: Shape) {
  origin = Point { x: 0, y: 0 }
  expect not Clamp { shape, center: origin, reach: origin }.covers(origin)
}
