// A piece's plan as a person reads it, with a card for each step.
import ./acts { Act }
import ./figures { Figures, to_centimeters }
import ./ledger { milligrams }
import ./piece { Piece }
import ./plan { Standing, step_ends }
import ./plane { Line, to_vec }
import ./sketch { Mark, sketch }
import ./stage { Stage }

// `act` is the place in the plan of the step's last act, which is the one that `figures` measure.
pub data Card { act: Size, words: Text, marks: List<Mark>, figures: Figures? }

// A long plan is slow to draw, so this keeps the cards that can no longer change, with the stage
// that each one leaves. `revision` and `lasting` are the plan's, when it was last looked at.
pub type Listing {
  pub readonly cards: List<Frozen<Card>> = [],
  stages: List<Stage> = [],
  piece_id: u32? = none,
  revision: Int = 0,
  lasting: Size = 0,
}

pub fn Listing.new() -> Listing { Listing {} }

pub fn cards_for(piece: Piece) -> List<Frozen<Card>> {
  var listing = Listing()
  _ = listing.catch_up(piece)
  listing.cards
}

// Returns whether the cards may have changed.
pub fn Listing.catch_up(edit self, piece: Piece) -> Bool {
  plan = piece.plan
  if @piece_id == piece.id and @revision == plan.revision { return false }
  if @piece_id != piece.id { self = Listing { piece_id: piece.id } }

  // The last act that lasts may have gone on for longer, and a step may have been joined by more.
  ends = step_ends(plan.acts)
  while @cards.last() is some(card)
      and (card.act + 1 >= @lasting or ends.get(@cards.size - 1) != card.act + 1) {
    _ = @cards.pop()
    _ = @stages.pop()
  }

  for k in @cards.size..ends.size {
    acts = plan.acts[(if k == 0 { 0 } else { ends[k - 1] })..ends[k]]
    before = copy (@stages.last() else Stage.flat())
    after = before.after(acts) else panic("a plan can't be followed")
    last = acts[acts.size - 1]
    @cards.push(Frozen.of(Card {
      act: ends[k] - 1,
      words: words_for(last, before, after, piece.supply()),
      marks: sketch(last, before, after),
      figures: Figures.of(last, after.stack.outline),
    }))

    @stages.push(after)
  }

  (@revision, @lasting) = (plan.revision, plan.lasting())
  true
}

fn words_for(act: Act, before: Stage, after: Stage, supply: Int) -> Text {
  match (act, Figures.of(act, after.stack.outline)) {
    (:fold(crease, way, layers), _) => {
      line = Line.of(crease)
      flap = to_centimeters(before.stack.outline.reach(line.at, line.toward_flap))
      side = if way is :up { "over" } else { "under" }
      "Fold {side} a flap of {flap} cm, leaving {layers.with_noun("layer", "layers")}."
    }
    (:open, _) => {
      count = before.stack.bundle.folds.size - after.stack.bundle.folds.size
      "Open {count.with_noun("fold", "folds")}."
    }
    (:clamp(clamp), _) => {
      width = to_centimeters(2 * to_vec(clamp.reach).length())
      "Clamp a {clamp.shape.name} that fits a circle {width} cm wide."
    }
    (:unclamp(_, _), _) =>
      "Take off {(before.clamps.size - after.clamps.size).with_noun("block", "blocks")}."
    (:stay(stay), some(Figures { seconds, depth: some((level, _)) })) => {
      how_far = if level is :centimeters(deep) { "it {deep} cm deep" } else { "all of it" }
      if stay.tub is :vat { return "Dip {how_far} for {seconds} s." }
      green = milligrams(stay.green, supply).with_commas()
      "Rinse {how_far} for {seconds} s. It began with {green} mg green."
    }
    (:air(_), some(Figures { seconds, .. })) => "Air it for {seconds} s."
    else => panic("a step has no figures")
  }
}

// What has to be said about a plan, besides its steps.
pub table remark_on(standing: Standing) -> Str? {
  :whole   => none
  :stopped => "This plan has stopped, since a plan holds only 200 steps and ten minutes in the tubs. What was done afterward isn't listed."
  :missing => "This piece has no plan, since it was kept without one. The next new cloth will have one."
}
