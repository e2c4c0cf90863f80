// Stopping the dyer with a press on the cloth.
import shading { Vec2, vec2 }
import ./gesture { Tool }
import ./listing { cards_for }
import ./orders { Order }
import ./report { Ledger, Report }
import ./studio { Studio }

fn with_white_cloth(across: Int, aspect: F32 = 1.9) -> Studio {
  var studio = Studio([], across, aspect, 1)
  studio.stop_dyer()
  studio
}

// There are sixty moments in a second.
fn Studio.wait(edit self, moments: Int) {
  for _ in 0..moments { @step() }
}

fn Studio.order(edit self, orders: [Order]) {
  for order in orders { @ask(:order(order)) }
}

fn Studio.wait_for(edit self, words: Str) {
  while not (Report.of(self).activity is some(said) and said.ends_with(words)) { @step() }
}

fn Studio.tap(edit self, place: Vec2, tool: Tool, moments: Int = 6) {
  @press(place, tool)
  expect @gesture is not none
  @wait(moments)
  @release()
}

// A place on the bundle, near its lowest corner.
fn Studio.low_end(self) -> Vec2 {
  (outline, pose) = (@bench.piece.stack.outline, @bench.pose)
  lowest = outline.corners.max_by(corner => pose.to_room(corner).y) else panic("no corners")
  pose.to_room(lowest.mix(outline.middle(), 0.2))
}

test "a tap on the wet end of a dip leaves one blue band, and so does a second as it's lifted" {
  set_time_limit(2m)
  (moments, is_repeated, aspect) =
    each((6, false, 1.9), (15, false, 0.8), (60, false, 1.9), (6, true, 0.8))
  var studio = with_white_cloth(256, aspect: F32(aspect))
  studio.order([:fold(:pleats), :dip_corner])
  studio.wait_for("The dye is soaking in.")
  studio.wait(120)
  studio.tap(studio.low_end(), :dip, moments: moments)
  if is_repeated {
    studio.wait(12)
    studio.tap(studio.low_end(), :dip)
  }

  studio.wait(90)
  studio.order([:unfold, :air])
  studio.wait(8 * 60)
  piece = studio.bench.piece
  expect Ledger.of(piece) is Ledger { taken: 550..=580, green: 0, .. }
  expect piece.cloth.dye.cells.count(cell => cell.blue < 1000) * 100 / (256 * 256) is 62..=68
  dips = cards_for(piece).map(card => card.words).filter(words => words.starts_with("Dip"))
  expect dips is [dip] and dip.starts_with("Dip it 26.6 cm deep")
}

test "the tap that stops an airing puts no block on, but the next one does" {
  var studio = with_white_cloth(24)
  studio.order([:dip_all, :air])
  studio.wait_for("Airing the cloth.")
  while not studio.bench.is_at_rest(studio.layout) { studio.step() }
  for blocks in [0, 1] {
    studio.tap(studio.layout.board, :clamp(:disc))
    expect studio.bench.piece.clamps().size == blocks
  }
}

test "a recipe that's tapped in the vat takes nobody's peg, but one that's dragged deeper does" {
  var studio = with_white_cloth(8)
  for _ in 0..4 {
    studio.ask(:new_cloth)
    studio.order([:dip_corner, :air])
  }

  studio.wait(60 * 60)
  studio.ask(:recipe(:snow_flowers))
  studio.wait_for("The dye is soaking in.")
  studio.wait(60)
  (mine, recipe) = (studio.washing.hung.map(it => it.piece.id), studio.bench.piece.id)
  (place, is_dragged) = (studio.low_end(), each(false, true))
  studio.press(place, :fold(:up))
  if is_dragged { studio.drag(place + vec2(0, 10)) }
  studio.wait(6)
  studio.release()
  studio.ask(:new_cloth)
  studio.wait(20 * 60)
  expect mine.size == 4 and studio.bench.piece.taken() == 0
  expect studio.washing.hung.map(it => it.piece.id)
    == (if is_dragged { [recipe] + mine[..3] } else { mine })
}
