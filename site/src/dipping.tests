// Dips and rinses that follow one another.
import shading { vec2 }
import ./foldings { Folding }
import ./ledger { Ledger }
import ./piece { Piece }
import ./recipes { Recipe }
import ./rules/weave { Weave }
import ./studio { Studio }
import ./techniques { Technique }
import ./test_folds { Move }
import ./test_numbers { expect_about, scatter }
import ./test_studio { line_up, listed, wait, wait_moments, with_white_cloth }
import ./tub { Tub }

fn Studio.carry_out(edit self, techniques: [Technique]) {
  line_up(edit self, techniques)
  while @has_orders() or @bench.is_away { @step() }
}

fn Studio.stays(self) -> List<Tub> {
  @bench.piece.plan.acts.filter_map(act => if act is :stay(stay) { stay.tub } else { none })
}

// The words for each dip, as far as its seconds.
fn Studio.dips(self) -> List<Text> {
  listed(self).filter(words => words.starts_with("Dip")).map(words => "{words.cut_text(" for ").0}")
}

test "Dip an edge, twice, is two dips" {
  set_time_limit(2m)
  var studio = with_white_cloth(256, aspect: F32(each(1.9, 0.7)))
  studio.carry_out([:dip_edge, :dip_edge])
  expect studio.dips() == ["Dip it 16.0 cm deep", "Dip it 16.0 cm deep"]
  expect_about(Ledger.of(studio.bench.piece).taken, 1776)
}

test "a snowflake's dip and its rinse are one stay each, whichever comes first" {
  tubs = each([Tub.vat, Tub.rinse], [Tub.rinse, Tub.vat])
  var studio = with_white_cloth(24, aspect: F32(each(1.9, 0.7)))
  techniques = tubs.map(tub => if tub is :vat { Technique.dip_edge } else { Technique.rinse })
  studio.carry_out([Technique.fold(:snowflake)] + techniques)
  expect studio.stays() == tubs and studio.dips() == ["Dip it 4.0 cm deep"]
}

test "the dyer's Rose window has two dips and a rinse" {
  var studio = with_white_cloth(8, aspect: F32(each(1.9, 0.7)))
  studio.make_recipe(:rose_window)
  wait(edit studio, 60)
  expect studio.stays() == [:vat, :vat, :rinse]
}

test "a recipe has one stay for each of its dips, in that dip's tub" (
  recipe: Recipe,
  seed: u32,
  is_wide: Bool,
) {
  var studio = with_white_cloth(2, aspect: if is_wide { 1.9 } else { 0.7 }, seed: seed)
  studio.make_recipe(recipe)
  studio.step()
  :recipe(_, dyer) = studio.queue.in_hand else panic("the recipe hasn't begun")
  tubs = dyer.steps.filter_map(step => if step is :dip(dip) { dip.tub } else { none })
  while studio.queue.in_hand is :recipe(_, _) { studio.step() }
  expect studio.stays() == tubs
}

table Button | technique: Technique | tub: Tub {
  corner     | :dip_corner          | :vat
  edge       | :dip_edge            | :vat
  whole      | :dip_all             | :vat
  rinse      | :rinse               | :rinse
}

fn with_bundle(folding: Folding?, moves: [Move], is_wide: Bool) -> Studio {
  var piece = Piece(Weave { across: 2, seed: 1 })
  for (line, way) in folding?.folds() else [] { expect piece.fold(line, way) }
  for move in moves { _ = piece.fold(move.line(piece.stack), move.way) }
  var studio = Studio([piece], 2, if is_wide { 1.9 } else { 0.7 }, 1)
  studio.stop_dyer()
  studio
}

// This goes by where the bundle is drawn, and not by the bath that it's given.
fn Studio.hangs_below_the_surface(self) -> Bool {
  corners = @bench.piece.stack.outline.corners
  corners.any(corner => @bench.pose.to_room(corner).y > @layout.vat.surface())
}

test "after any folding, the second of two dips takes the bundle below the surface just once" {
  folding = Folding.all.get(each(0..=Folding.all.size))
  (first, second) = (each(Button.all), each(Button.all))
  var studio = with_bundle(folding, [], each(true, false)), descents = 0
  line_up(edit studio, [first.technique, second.technique])
  while studio.has_orders() or studio.bench.hand is not none {
    is_between = not studio.stays().is_empty() and not studio.hangs_below_the_surface()
    studio.step()
    if is_between and studio.hangs_below_the_surface() { descents += 1 }
  }

  expect studio.stays() == [first.tub, second.tub] and descents == 1
}

// What the bundle is in the middle of, when the first button is pressed.
type Start = at_rest | dipped_by_hand(Tub, corner: u8, moments: u8) | stopped(Button, moments: u8)

// The next press comes up to 17 seconds later, which may be before this one's turn or long after.
data Press { button: Button, pause: u8, turns_the_phone: Bool }
type Presses = List<Press> where 1 <= it.size <= 5

test "on any bundle, each dip or rinse is one stay in its own tub, whatever comes before or after" (
  folding: Folding?,
  moves: List<Move>,
  start: Start,
  presses: Presses,
  is_wide: Bool,
) {
  set_time_limit(2m)
  var studio = with_bundle(folding, moves, is_wide)
  match start {
    :at_rest => {}
    :dipped_by_hand(tub, corner, moments) => {
      studio.press(studio.bench.pose.to_room(studio.bench.piece.stack.outline.corner(corner)), :dip)
      studio.drag(vec2(studio.layout.tank(tub).middle(), studio.layout.vat.rim))
      wait_moments(edit studio, scatter(moments))
      studio.release()
    }
    :stopped(button, moments) => {
      line_up(edit studio, [button.technique])
      wait_moments(edit studio, scatter(moments))
      studio.stop_dyer()
    }
  }

  var left_alone = copy studio
  left_alone.carry_out([])
  for press in presses {
    line_up(edit studio, [press.button.technique])
    wait_moments(edit studio, Int(scatter(press.pause)) * 4)
    if press.turns_the_phone {
      studio.resize(studio.layout.camera.size.y / studio.layout.camera.size.x)
    }
  }

  studio.carry_out([])
  expect studio.stays() == left_alone.stays() + presses.map(press => press.button.tub)
}

test "a thin strip, which is still turning when it's lowered, doesn't lift its own end out" {
  moves = [
    Move { corner: 0, outward: 0, degrees: 180, way: :up },
    Move { corner: 0, outward: 0, degrees: 0, way: :up },
    Move { corner: 0, outward: 190, degrees: 187, way: :up },
  ]

  var studio = with_bundle(:pleats, moves, false)
  studio.carry_out([:dip_edge])
  expect studio.stays() == [:vat]
}
