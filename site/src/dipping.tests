// Dips and rinses that follow one another.
import ./listing { cards_for }
import ./orders { Order }
import ./report { Ledger }
import ./steps { Tub }
import ./studio { Studio }

fn with_white_cloth(across: Int, aspect: F32 = 1.9, seed: u32 = 1) -> Studio {
  var studio = Studio([], across, aspect, seed)
  studio.stop_dyer()
  studio
}

fn Studio.carry_out(edit self, orders: [Order]) {
  for order in orders { @ask(:order(order)) }
  while @has_orders() or @bench.is_away { @step() }
}

fn Studio.stays(self) -> List<Tub> {
  @bench.piece.plan.acts.filter_map(act => if act is :stay(stay) { stay.tub } else { none })
}

// The words for each dip, as far as its seconds.
fn Studio.dips(self) -> List<Text> {
  cards_for(@bench.piece)
    .filter(card => card.words.starts_with("Dip"))
    .map(card => "{card.words.cut_text(" for ").0}")
}

test "Dip an edge, twice, is two dips" {
  set_time_limit(2m)
  var studio = with_white_cloth(256, aspect: F32(each(1.9, 0.7)))
  studio.carry_out([:dip_edge, :dip_edge])
  expect studio.dips() == ["Dip it 16.0 cm deep", "Dip it 16.0 cm deep"]
  expect (Ledger.of(studio.bench.piece).taken - 1776).abs() * 50 <= 1776
}

test "a snowflake's dip and its rinse are one stay each, whichever comes first" {
  tubs = each([Tub.vat, Tub.rinse], [Tub.rinse, Tub.vat])
  var studio = with_white_cloth(24, aspect: F32(each(1.9, 0.7)))
  orders = tubs.map(tub => if tub is :vat { Order.dip_edge } else { Order.rinse })
  studio.carry_out([Order.fold(:snowflake)] + orders)
  expect studio.stays() == tubs and studio.dips() == ["Dip it 4.0 cm deep"]
}

test "the dyer's Rose window has two dips and a rinse" {
  var studio = with_white_cloth(8, aspect: F32(each(1.9, 0.7)))
  studio.ask(:recipe(:rose_window))
  for _ in 0..60 * 60 { studio.step() }
  expect studio.stays() == [:vat, :vat, :rinse]
}
