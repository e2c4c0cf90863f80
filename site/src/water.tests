import ./piece { Piece }
import ./rules/weave { Weave }

const room = Layout(1.9)

fn hold(edit bench: Bench, edit water: Water, goal: Vec2, steps: Int) {
  if bench.hand is none { bench.pick_up(vec2(0, 0)) }
  if edit bench.hand is some(hand) { hand.goal = goal }
  for _ in 0..steps {
    bench.step(room, 1.0 / 60)
    water.step(bench, room, 1.0 / 60)
  }
}

fn is_calm(ripples: Ripples) -> Bool { ripples.heights.all(height => height.abs() < 0.01) }

test "a dip ripples its own tub, the cloth drips when it's lifted, and then all is calm" {
  var bench = Bench(Piece(Weave { across: 8, seed: 1 }), room), water = Water()
  hold(edit bench, edit water, vec2(120, 50), 100)
  expect not is_calm(water.vat) and is_calm(water.rinse)
  hold(edit bench, edit water, vec2(120, 5), 45)
  expect water.motes.any(mote => mote.kind is :drip(:vat))
  hold(edit bench, edit water, vec2(120, 5), 600)
  expect is_calm(water.vat) and water.motes.is_empty() and water.murk == 0
}

test "a dyed cloth clouds the rinse" {
  var bench = Bench(Piece(Weave { across: 8, seed: 1 }), room), water = Water()
  hold(edit bench, edit water, vec2(120, 70), 200)
  hold(edit bench, edit water, vec2(167, 70), 150)
  expect water.motes.any(mote => mote.kind is :cloud) and water.murk > 0.2
}
