import shading { vec2 }
import ./gesture { Tool }
import ./ledger { Ledger }
import ./techniques { Technique }
import ./test_numbers { scatter, scatter_place }
import ./test_studio { line_up, listed, wait, with_white_cloth }
import ./test_wishes { Wish }

fn folds(flap: Str, layers: [Int]) -> List<Text> {
  List.filled_by(
    layers.size,
    k => "Fold {if k % 2 == 0 { "over" } else { "under" }} a flap of {flap} cm, leaving {layers[k]} layers.",
  )
}

const up_to_the_opening: List<Technique> = [:fold(:squares), :clamp(:disc), :dip_all, :unfold]

test "sixteen discs are six folds, a disc, a dip, an opening and a rinse, with an airing between" {
  set_time_limit(2m)
  var studio = with_white_cloth(256)
  line_up(edit studio, up_to_the_opening)
  wait(edit studio, 30)
  line_up(edit studio, [:rinse])
  wait(edit studio, 8)
  expect listed(studio)[..6] == folds("20.0", [2, 3, 4, 8, 12, 16])
  expect listed(studio)[6..] == [
    "Clamp a disc that fits a circle 15.0 cm wide.",
    "Dip all of it for 5.6 s.",
    "Open 6 folds.",
    "Air it for 4.5 s.",
    "Rinse all of it for 3.2 s. It began with 0 mg green.",
  ]
}

test "a rinse that comes straight after the opening begins with the green that the ledger had" {
  set_time_limit(2m)
  var studio = with_white_cloth(256), green = 0
  line_up(edit studio, up_to_the_opening + [Technique.rinse])
  while studio.bench.immersion(studio.layout) is not some((:rinse, _)) {
    green = Ledger.of(studio.bench.piece).green
    studio.step()
  }

  wait(edit studio, 1)
  expect 430 < green < 470
  expect listed(studio).last() is some(words) and words.ends_with("It began with {green} mg green.")
}

test "folds that are opened and a block that's moved aren't listed, until there's been a dip" {
  set_time_limit(2m)
  var studio = with_white_cloth(256)
  line_up(edit studio, [:fold(:pleats), :open_last_fold, :open_last_fold, :clamp(:disc)])
  wait(edit studio, 9)
  for k in 0..3 {
    from = studio.layout.board + vec2(0, F32(k) * 8)
    studio.press(from, :clamp(:ring))
    studio.drag(from + vec2(0, 8))
    wait(edit studio, 1)
    studio.release()
  }

  white = folds("10.0", [2, 3, 4, 5, 6]) + ["Clamp a disc that fits a circle 22.5 cm wide."]
  expect listed(studio) == white and to_vec(studio.bench.piece.clamps()[0].center).y > 0.75
  line_up(edit studio, [:dip_all, :open_last_fold])
  wait(edit studio, 15)
  expect listed(studio).filter(words => not words.starts_with("Air"))
    == white + ["Dip all of it for 5.7 s.", "Open 1 fold."]
}

test "a corner's dip gives its depth, and blocks come off a flat cloth as a step only by Unclamp" {
  set_time_limit(2m)
  var studio = with_white_cloth(256)
  line_up(edit studio, [:dip_corner])
  wait(edit studio, 8)
  expect listed(studio)[0] == "Dip it 37.3 cm deep for 4.4 s."
  line_up(edit studio, [:clamp(:ring), :clamp(:stick)])
  wait(edit studio, 12)
  is_unclamped = each(true, false)
  if is_unclamped {
    line_up(edit studio, [:unfold])
    wait(edit studio, 1)
  }

  line_up(edit studio, [:fold(:fan)])
  wait(edit studio, 4)
  expect listed(studio).filter(words => words.starts_with("Take"))
    == (if is_unclamped { ["Take off 2 blocks."] } else { [] })
}

type Input = drag(Tool, [u8; 4]) | stop | ask(Wish) | wait(u8)

test "a listing that's kept up to date is the same as one that's made afresh" (
  inputs: List<Input>,
) {
  var studio = with_white_cloth(5), listing = Listing()
  line_up(edit studio, [:fold(:fan), :dip_edge])
  wait(edit studio, 6)
  for input in inputs {
    match input {
      :drag(tool, [x, y, to_x, to_y]) => {
        studio.press(studio.bench.pose.at + vec2(F32(x % 31), F32(y % 31)) - 15, tool)
        studio.drag(scatter_place(to_x, to_y) * 0.35)
        studio.release()
      }
      :stop => studio.stop_dyer()
      :ask(wish) => wish.ask(edit studio)
      :wait(moments) => for k in 0..scatter(moments) {
        studio.step()
        if k % 50 == 0 { _ = listing.catch_up(studio.bench.piece) }
      }
    }

    before = copy listing.cards
    expect listing.catch_up(studio.bench.piece) or listing.cards == before
    expect listing.cards == cards_for(studio.bench.piece)
  }
}
