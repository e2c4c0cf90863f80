import ./plane { distance_to_polygon }
import ./rules/weave { Weave }
import ./test_folds { Move, stack_after }

// foldings.tests has the traditional foldings. These are what a person might do by hand.
test "after any folds, each cell is drawn where it lies, in its own layer" (moves: List<Move>) {
  (stack, weave) = (stack_after(moves), Weave { across: 11, seed: 1 })
  for cell in 0..weave.cell_count() {
    center = weave.center_of(cell)
    place = stack.bundle.place_of(center)

    // A crease can shave off a sliver, which gets no panel.
    if stack.bundle.is_near_an_edge(center, 2 * panels.sliver) { continue }
    [panel] = stack.panels.filter(it => it.height == place.height) else panic("no single panel")
    expect distance_to_polygon(to_vec(place.at), panel.corners.map(to_vec)) < 0
    expect panel.home_of(place.at, stack.bundle) == center
  }
}

fn area(panel: Panel) -> F32 {
  corners = panel.corners.map(to_vec)
  var twice: F32 = 0
  for k, corner in corners { twice += corner.cross(corners[(k + 1) % corners.size]) }
  twice / 2
}

fn expect_one_whole_cloth(stack: Stack) {
  expect (stack.panels.map(area).sum() - 1).abs() < 0.005
  for k in 1..stack.panels.size { expect stack.panels[k - 1].height < stack.panels[k].height }
}

test "after any folds, the panels are one whole cloth, from the bottom up" (moves: List<Move>) {
  expect_one_whole_cloth(stack_after(moves))
}

test "so they are when a crease runs down a strip that's thinner than a cell" {
  halves = List.filled(2, Move { corner: 0, outward: 0, degrees: 0, way: :up })
  slanting = [(0, 144), (2, 227), (2, 229), (2, 171), (2, 152)].map(((corner, outward)) => {
    Move { corner: u8(corner), outward: u8(outward), degrees: 8, way: :up }
  })

  stack = stack_after(halves + slanting)
  expect stack.panels.size == 48
  expect_one_whole_cloth(stack)
}

fn expect_inside_the_outline(stack: Stack) {
  for corner in stack.panels.flat_map(panel => panel.corners) {
    expect stack.outline.margin(to_vec(corner)) > -0.003
  }
}

test "after any folds, the outline goes around every panel" (moves: List<Move>) {
  expect_inside_the_outline(stack_after(moves))
}

test "so it does around a curve of many slight corners" {
  moves = [
    (19, 96, 13), (12, 2, 17), (13, 41, 0), (12, 2, 17), (0, 0, 40), (17, 40, 10), (0, 0, 18),
    (17, 40, 4),
  ].map(((corner, outward, degrees)) => {
    Move { corner: u8(corner), outward: u8(outward), degrees: u16(degrees), way: :up }
  })

  expect_inside_the_outline(stack_after(moves))
}

test "a fold that crosses the bundle is refused just when it's said to make too many panels" (
  moves: List<Move>,
  last: Move,
) {
  stack = stack_after(moves[..min(moves.size, 15)])
  line = last.line(stack)
  is_refused = not stack.is_missed_by(line) and stack.folded(line, last.way) is none
  expect stack.would_have_too_many_panels(line) == is_refused
}
