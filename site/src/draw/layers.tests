import ../rules/bundle { Bundle, Way }

// Two layers, folded again into four. Each is numbered by its quarter of the opened cloth.
fn drawn_from_the_bottom(way: Way, openness: F32) -> List<Int> {
  var stack = Stack.of(Bundle.flat())
  for (x, turn) in [(0.5, Way.up), (0.75, way)] {
    line = Line { at: vec2(F32(x), 0), toward_flap: vec2(-1, 0) }
    stack = stack.folded(line, turn) else panic("no fold")
  }

  drawing_order(stack, openness).map(rank => {
    stack.panels[rank].home_of(to_point(vec2(0.875, 0.5)), stack.bundle).x / 4096
  })
}

test "a flap's layers turn over as it swings past upright" {
  expect drawn_from_the_bottom(:up, 0.4) == [3, 0, 1, 2]
  expect drawn_from_the_bottom(:up, 0.6) == [3, 0, 2, 1]
  expect drawn_from_the_bottom(:down, 0.4) == [1, 2, 3, 0]
  expect drawn_from_the_bottom(:down, 0.6) == [2, 1, 3, 0]
}
