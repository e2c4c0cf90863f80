// Stopping the dyer with a press on the cloth.
import shading { Vec2, direction, vec2 }
import ./foldings { Folding }
import ./gesture { Tool }
import ./keeper { Keeper }
import ./kept { Kept }
import ./ledger { Ledger }
import ./recipes { Recipe }
import ./report { Report }
import ./studio { Studio }
import ./techniques { Technique }
import ./test_files { file_saved_from }
import ./test_numbers { expect_about, scatter }
import ./test_studio { line_up, listed, wait, wait_moments, with_white_cloth }

fn Studio.wait_for(edit self, words: Str) {
  while not (Report.of(self).activity is some(said) and said.ends_with(words)) { @step() }
}

fn Studio.tap(edit self, place: Vec2, tool: Tool, moments: Int = 6) {
  @press(place, tool)
  expect @gesture is not none
  wait_moments(edit self, moments)
  @release()
}

// A place on the bundle, near its lowest corner.
fn Studio.low_end(self) -> Vec2 {
  (outline, pose) = (@bench.piece.stack.outline, @bench.pose)
  lowest = outline.corners.max_by(corner => pose.to_room(corner).y) else panic("no corners")
  pose.to_room(lowest.mix(outline.middle(), 0.2))
}

test "a tap on the wet end of a dip leaves one blue band, and so does a second as it's lifted" {
  set_time_limit(2m)
  (moments, is_repeated, aspect) =
    each((6, false, 1.9), (15, false, 0.8), (60, false, 1.9), (6, true, 0.8))
  var studio = with_white_cloth(256, aspect: F32(aspect))
  line_up(edit studio, [:fold(:pleats), :dip_corner])
  studio.wait_for("The dye is soaking in.")
  wait(edit studio, 2)
  studio.tap(studio.low_end(), :dip, moments: moments)
  if is_repeated {
    wait_moments(edit studio, 12)
    studio.tap(studio.low_end(), :dip)
  }

  wait_moments(edit studio, 90)
  line_up(edit studio, [:unfold, :air])
  wait(edit studio, 8)
  piece = studio.bench.piece
  expect Ledger.of(piece) is Ledger { taken: 550..=580, green: 0, .. }
  expect piece.cloth.dye.cells.count(cell => cell.blue < 1000) * 100 / (256 * 256) is 62..=68
  dips = listed(studio).filter(words => words.starts_with("Dip"))
  expect dips is [dip] and dip.starts_with("Dip it 26.6 cm deep")
}

test "the tap that stops an airing puts no block on, but the next one does" {
  var studio = with_white_cloth(24)
  line_up(edit studio, [:dip_all, :air])
  studio.wait_for("Airing the cloth.")
  while not studio.bench.is_at_rest(studio.layout) { studio.step() }
  for blocks in [0, 1] {
    studio.tap(studio.layout.board, :clamp(:disc))
    expect studio.bench.piece.clamps().size == blocks
  }
}

test "a recipe that's tapped in the vat takes nobody's peg, but one that's dragged deeper does" {
  set_time_limit(6m)
  var studio = with_white_cloth(256), keeper = Keeper(studio)
  for dips in 1..=4 {
    studio.ask(:new_cloth)
    for _ in 0..dips { line_up(edit studio, [:dip_corner, :air]) }
  }

  while studio.has_orders() { studio.step() }
  studio.make_recipe(:snow_flowers)
  studio.wait_for("The dye is soaking in.")
  wait(edit studio, 1)
  (mine, recipe) = (studio.washing.hung.map(it => it.piece.id), studio.bench.piece.id)
  (place, is_dragged) = (studio.low_end(), each(false, true))
  studio.press(place, :fold(:up))
  if is_dragged { studio.drag(place + vec2(0, 10)) }
  wait_moments(edit studio, 6)
  studio.release()
  studio.ask(:new_cloth)
  wait(edit studio, 20)
  expect mine.size == 4 and studio.bench.piece.taken() == 0
  expect studio.washing.hung.map(it => it.piece.id)
    == (if is_dragged { [recipe] + mine[..3] } else { mine })

  snapshots = keeper.pieces_to_save(studio) else panic("nothing to keep")
  back = Kept.read(file_saved_from(snapshots)).line.map(piece => Ledger.of(piece).taken)
  expect back.size == 4
  for k, taken in back[(if is_dragged { 1 } else { 0 })..] {
    expect_about(taken, [3755, 2841, 1904, 960][k])
  }
}

type Errand = recipe(Recipe) | orders(Folding?, Technique, Technique) | remake(Folding?)

// Returns when the cloth first meets the liquid, since there's most to go wrong from then on.
fn Studio.begin(edit self, errand: Errand) {
  match errand {
    :recipe(recipe) => @make_recipe(recipe)
    :orders(folding, second, third) => {
      if folding is some(chosen) { line_up(edit self, [:fold(chosen)]) }
      line_up(edit self, [:clamp(:disc), :dip_corner, second, third])
    }
    :remake(folding) => {
      @begin(:orders(folding, :air, :dip_all))
      wait(edit self, 20)
      @make_again()
      while @queue.in_hand is not :remake(_) { @step() }
    }
  }

  while @bench.piece.plan.acts.last() is not some(:stay(_)) { @step() }
}

// It lands anywhere on the bundle, lasts up to two seconds, and slips by up to 3 cm.
data Tap { tool: Tool, corner: u8, outward: u8, moments: u8, slip: u8 }

fn Studio.make(edit self, tap: Tap) {
  outline = @bench.piece.stack.outline
  point = outline.middle().mix(outline.corner(tap.corner), F32(scatter(tap.outward)) / 255)
  place = @bench.pose.to_room(point)
  @press(place, tap.tool)
  @drag(place + direction(F32(tap.slip)) * F32(tap.slip % 4))
  wait_moments(edit self, scatter(tap.moments, stride: 37) / 2)
  @release()
}

fn Studio.is_work_over(self) -> Bool {
  @queue.in_hand is :nothing or (@queue.in_hand is :recipe(_, dyer) and dyer.steps.is_empty())
}

fn Studio.catch_up_with(edit self, other: Studio) {
  while @time < other.time { @step() }
}

test "whatever the dyer is doing, taps leave the piece, its plan and its owner as Escape would" (
  errand: Errand,
  moments: u16,
  taps: [Tap; 2],
  between: u8,
  is_wide: Bool,
) {
  set_time_limit(4m)
  var tapped = with_white_cloth(8, aspect: if is_wide { 1.9 } else { 0.7 })
  tapped.begin(errand)

  // As with `scatter`, this spreads small numbers over the whole fifteen seconds.
  wait_moments(edit tapped, Int(moments) * 53 % 900)

  // If the work is over, the tap has a waiting order to stop.
  if tapped.is_work_over() { line_up(edit tapped, [:rinse]) }
  var escaped = copy tapped
  escaped.stop_dyer()
  tapped.make(taps[0])
  wait_moments(edit tapped, scatter(between, stride: 7) % 60)
  is_off_the_board = (tapped.bench.pose.at - tapped.layout.board).length() > 44
  if tapped.bench.hand is not none or is_off_the_board { tapped.make(taps[1]) }
  wait(edit tapped, 2)
  escaped.catch_up_with(tapped)
  (piece, wanted) = (tapped.bench.piece, escaped.bench.piece)
  expect piece.owner == wanted.owner and piece.cloth.binding == wanted.cloth.binding
  expect piece.cloth.dye == wanted.cloth.dye and piece.plan.acts == wanted.plan.acts
  expect tapped.bench.pose == escaped.bench.pose
}

test "a press that stops the dyer and becomes a drag folds, clamps or dips as any other would" {
  (tool, to) = each(
    (Tool.fold(:down), vec2(70, 51)),
    (Tool.clamp(:petal), vec2(40, 51)),
    (Tool.dip, vec2(120, 70)),
  )

  pieces = [0, 1].map(orders => {
    var studio = with_white_cloth(8)
    line_up(edit studio, List.filled(orders, Technique.rinse))
    studio.press(vec2(28, 51), tool)
    studio.drag(to)
    wait(edit studio, 3)
    studio.release()
    studio.bench.piece
  })

  expect pieces[1].plan.acts == pieces[0].plan.acts and pieces[1].plan.acts.size == 1
}

test "a bundle that was pressed in the vat follows a late drag, and isn't folded or clamped" {
  var studio = Studio([], 8, 1.9, 1)
  studio.wait_for("The dye is soaking in.")
  wait(edit studio, 1)
  (place, before) = (studio.low_end(), copy studio.bench.piece.cloth.binding)
  studio.press(place, each(Tool.fold(:up), Tool.clamp(:disc)))
  wait(edit studio, 2)
  expect studio.bench.is_at_rest(studio.layout) and studio.bench.piece.owner is :dyer
  studio.drag(place + vec2(0, 10))
  wait(edit studio, 2)
  studio.release()
  expect studio.bench.piece.owner is :person and studio.bench.piece.cloth.binding == before
}
