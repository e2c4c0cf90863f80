import shading { vec2 }
import ./dip { Dip }
import ./piece { Piece }
import ./plane { to_point }
import ./recipes
import ./rules/weave { Weave }
import ./steps { Step }

fn small() -> Piece { Piece(Weave { across: 4, seed: 1 }) }

fn fold(x: F32) -> Step {
  :fold(Line { at: vec2(x, 0), toward_flap: vec2(-1, 0) }, :up)
}

fn disc(y: Int) -> Clamp {
  Clamp { shape: :disc, center: to_point(vec2(0.9, F32(y) / 16)), reach: to_point(vec2(0.02, 0)) }
}

fn dip() -> Step { recipes.dip_all(0.5) }

fn Piece.do(edit self, steps: [Step]) {
  for step in steps { step.rush(edit self) }
}

fn after(steps: [Step]) -> Piece {
  var piece = small()
  piece.do(steps)
  piece
}

// A word for each step.
fn Piece.listed(self) -> Text {
  step_ends(@plan.acts)
    .map(end => match @plan.acts[end - 1] {
      :fold(_, _, _) => "fold"
      :open => "open"
      :clamp(clamp) => "on{clamp.center.y / 1024}"
      :unclamp(_, _) => "off"
      :stay(stay) => copy stay.tub.name
      :air(_) => "air"
    })
    .join(" ")
}

test "folds and blocks that come off again before any dye has moved aren't listed" {
  var piece = after([fold(0.25), :clamp(disc(1)), fold(0.5), :pause(3), :open_last_fold])
  piece.do([:clamp(disc(2)), :clamp(disc(3)), :clamp(disc(4))])
  piece.remove_clamp(1)
  expect piece.listed() == "fold on2 on4"
  piece.do([:unfold])
  expect piece.plan.acts == []
}

test "they are if any has, even for less than a second" {
  piece = after([dip(), fold(0.25), :clamp(disc(1)), :pause(0.1), :unfold])
  expect piece.listed() == "vat fold on1 open"
}

test "taking blocks off is a step, unless a listed fold or an opening did it" {
  dyed = [fold(0.25), Step.clamp(disc(1)), :clamp(disc(2)), dip()]
  expect after(dyed + [fold(0.5)]).listed() == "fold on1 on2 vat fold"
  expect after(dyed + [Step.unfold]).listed() == "fold on1 on2 vat open"
  expect after(dyed + [fold(0.5), :open_last_fold]).listed() == "fold on1 on2 vat off"
  expect after(dyed[1..] + [Step.unfold, fold(0.5)]).listed() == "on1 on2 vat off fold"

  var piece = after(dyed + [Step.clamp(disc(3))])
  piece.remove_clamp(0)
  piece.do([:clamp(disc(4))])
  piece.remove_clamp(1)
  expect piece.listed() == "fold on1 on2 vat off on4"
}

test "a thirteenth block strikes out the oldest, or lists it as taken off if it kept dye out" {
  blocks = List.filled_by(13, k => Step.clamp(disc(k)))
  expect after(blocks).listed().starts_with("on1 on2")
  expect after(blocks[..12] + [dip(), blocks[12]]).listed().ends_with("on11 vat off on12")
}

test "openings are one step, until a second of airing comes between them" {
  dyed = [fold(0.25), fold(0.5), dip(), Step.open_last_fold]
  expect after(dyed + [Step.pause(0.9), :unfold]).listed() == "fold fold vat open"
  expect after(dyed + [Step.pause(1), :unfold]).listed() == "fold fold vat open air open"
}

test "an airing counts only while the dye changes" {
  var piece = after([dip()]), changing = 0
  for _ in 0..20 * dye_rate {
    before = copy piece.cloth.dye
    piece.step(:air)
    if piece.cloth.dye != before { changing += 1 }
  }

  expect piece.plan.acts[1..] == [:air(changing)] and changing < 10 * dye_rate
}

test "two rinses are two steps, even if the air did nothing between them" {
  var piece = small()
  bath = Tub.rinse.bath(Line { at: vec2(0, 0.5), toward_flap: vec2(0, 1) })
  for it in [bath, bath, :air, bath] { piece.step(it) }
  expect piece.listed() == "rinse rinse"
}

test "a stay is at its deepest when all of it is under, however far a corner once hung down" {
  var piece = small()
  outline = piece.stack.outline
  lines = [(vec2(0, 1), 0.5), (vec2(0, 1), 1.01), (vec2(0.6, 0.8), 0.95)].map(
    ((down, depth)) => Dip { down, depth: F32(depth), seconds: 0 }.waterline(outline)
  )

  for line in lines { piece.step(Tub.vat.bath(line)) }
  expect piece.plan.acts is [:stay(stay)] and stay.deepest == lines[1].to_crease()
}

test "a plan holds 200 steps, and stops at the next while the dyeing goes on" {
  var piece = small()

  // Only an edge goes in, so that the vat stays strong enough for a second's airing.
  for _ in 0..100 {
    piece.do([recipes.dip_edge(piece.stack.outline, 0, 0.2, 0.1), :pause(1)])
  }

  expect step_ends(piece.plan.acts).size == 200 and piece.plan.standing is :whole

  (acts, taken) = (copy piece.plan.acts, piece.taken())
  piece.do([each(dip(), fold(0.5), Step.clamp(disc(1))), :unfold, dip(), :pause(2)])
  expect piece.plan.standing is :stopped and piece.plan.acts == acts and piece.taken() > taken
}

test "an airing is a step too many only once it has lasted a second" {
  var piece = after(List.filled(200, recipes.dip_all(0.1)))
  for _ in 1..dye_rate { piece.step(:air) }
  expect piece.plan.standing is :whole
  piece.step(:air)
  expect piece.plan.standing is :stopped and step_ends(piece.plan.acts).size == 200
}

test "a plan holds ten minutes in the two tubs together, and not a moment more" {
  var piece = small()
  line = Line { at: vec2(0, 0.5), toward_flap: vec2(0, 1) }
  for tub in [Tub.rinse, Tub.vat] {
    for _ in 0..5 * 60 * 60 { piece.step(tub.bath(line)) }
  }

  piece.do([:pause(2)])
  expect piece.plan.standing is :whole and piece.listed() == "rinse vat air"
  piece.step(Tub.vat.bath(line))
  expect piece.plan.standing is :stopped and piece.listed() == "rinse vat air"
}
