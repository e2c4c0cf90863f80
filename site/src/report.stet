// What the page says in words about the dye house.
import shading { Vec2, vec2 }
import ./dyer { Dyer }
import ./layout { Layout, board_size }
import ./ledger { Ledger }
import ./remake { Remake }
import ./studio { Studio }
import ./washing { hung_size, peg_place }

// `at` runs from (0, 0) to (1, 1) across the picture.
pub data Label { key text: Text, at: Vec2 }

// The id of a piece on the line, the middle of its top edge and its width, as parts of the picture.
pub data Peg { id: u32, at: Vec2, width: F32 }

// `activity` is what the dyer or the cloth is doing, if anything.
pub data Report {
  activity: Text? = none,
  is_showing_recipes: Bool = true,
  has_orders: Bool = false,
  is_flat: Bool = true,
  layers: Int = 1,
  clamps: Int = 0,
  can_fold: Bool = true,
  ledger: Ledger = Ledger {},
  labels: List<Label> = [],
  pegs: List<Peg> = [],
}

pub fn Report.of(studio: Studio) -> Report {
  piece = studio.bench.piece
  Report {
    activity: activity(studio),
    is_showing_recipes: studio.queue.afterward is :all_in_turn,
    has_orders: studio.has_orders(),
    is_flat: piece.stack.is_flat(),
    layers: piece.layers,
    clamps: piece.clamps().size,
    can_fold: piece.stack.can_fold_again(),
    ledger: Ledger.of(piece),
    labels: labels(studio),
    pegs: pegs(studio),
  }
}

fn activity(studio: Studio) -> Text? {
  if studio.gesture is some(:folding(_, _, :too_many_panels)) {
    return "The bundle won't take that fold."
  }

  match studio.queue.in_hand {
    :nothing => try cloths_work(studio)
    :steps(dyer) => try dyers_work(dyer, studio)
    :recipe(recipe, dyer) => "{recipe.title}. {try dyers_work(dyer, studio)}"
    :remake(remake) => remakes_work(remake)
  }
}

fn remakes_work(remake: Remake) -> Text {
  (reached, count) = remake.progress()
  if count == 0 { "Making it again." } else { "Making it again: step {reached} of {count}." }
}

fn dyers_work(dyer: Dyer, studio: Studio) -> Str? {
  step = dyer.steps.first() else return cloths_work(studio)
  match step {
    :fold(_, _) => "Folding the cloth."
    :clamp(_) => "Clamping on blocks, which keep the dye out."
    :dip(dip) => cloths_work(studio)
      else (if dip.tub is :vat { "Carrying it to the vat." } else { "Carrying it to the rinse." })
    :unfold | :open_last_fold => "Unfolding."
    :pause(_) => cloths_work(studio)
      else (if studio.bench.piece.taken() == 0 { "A white cloth." } else { "Finished." })
    :air => "Airing the cloth."
  }
}

fn cloths_work(studio: Studio) -> Str? {
  piece = studio.bench.piece
  match studio.bench.immersion(studio.layout) {
    some((:vat, _)) => "The dye is soaking in."
    some((:rinse, _)) => "The rinse takes off what hasn't held."
    none if piece.is_open() and not piece.is_dry() => "The air is turning green to blue."
    none => none
  }
}

fn labels(studio: Studio) -> List<Label> {
  layout = studio.layout
  var found: List<Label> = [
    label("Indigo vat", vec2(layout.vat.middle(), layout.vat.floor + 2.2), layout),
    label("Rinse water", vec2(layout.rinse.middle(), layout.rinse.floor + 2.2), layout),
  ]

  if studio.peek > 0.5 {
    found.push(label("Inside the bundle", layout.board - vec2(0, board_size / 2 - 0.5), layout))
  }

  found
}

fn label(text: Str, place: Vec2, layout: Layout) -> Label {
  Label { text, at: in_picture(place, layout) }
}

fn pegs(studio: Studio) -> List<Peg> {
  (hung, layout) = (studio.washing.hung, studio.layout)
  List.filled_by(hung.size, number => Peg {
    id: hung[number].piece.id,
    at: in_picture(peg_place(number, layout), layout),
    width: hung_size / layout.camera.size.x,
  })
}

fn in_picture(place: Vec2, layout: Layout) -> Vec2 {
  (place - layout.camera.top_left) / layout.camera.size
}
