import ./piece { Piece }
import ./rules/weave { Weave }
import ./test_folds { corners_to_the_middle }

test "a drag is told that it asks for too many panels, for just as long as it does" {
  var piece = Piece(Weave { across: 32, seed: 1 })
  lines = corners_to_the_middle(4)
  for line in lines[..15] { expect piece.fold(line, :up) }
  var studio = Studio([piece], 32, 1.9, 1)
  middle = studio.bench.pose.to_room(vec2(0.5, 0.5))
  corner = studio.bench.pose.to_room(lines[15].at * 2 - 0.5)
  studio.press(corner, :fold(:up))

  // These ask for the last corner, for no fold, and for a crease that misses the bundle.
  var said = List<Text?>()
  for to in [middle, corner, corner.mix(middle, -0.2), middle] {
    studio.drag(to)
    said.push(Report.of(studio).activity)
  }

  expect said
    == ["The bundle won't take that fold.", none, none, "The bundle won't take that fold."]
  studio.release()
  expect Report.of(studio).activity is none and studio.bench.piece.stack.bundle.folds.size == 15
}
