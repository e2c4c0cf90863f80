// What passes between the page and the studio.
//
// The studio is far too large to keep in a var, so it belongs to the task in frames.stet. Input
// waits for it in `inbox`, and it answers with a small report.
import gpu
import shading { Vec2 }
import ./changes { Change }
import ./gesture { Tool }
import ./queue { Order }
import ./recipes { Recipe }
import ./report { Report }

// A pointer's place runs from (0, 0) to (1, 1) across the picture.
pub type Input =
  | press(Vec2, Tool)
  | drag(Vec2)
  | release
  | cancel
  | ask(Order)
  | make_again(last_step: Size?, changes: Map<Size, Change>)
  | save_sheet
  | make_recipe(Recipe)
  | show_recipes
  | stay_on_this_piece
  | interrupt_recipe
  | stop_dyer
  | peek(Bool)

pub var has_gpu: Bool? = none
pub var gpus_found = 0
pub var latest: Report? = none

var inbox: List<Input> = []

// An order counts from its press, though the studio doesn't hear of it until the next frame.
pub live has_orders =
  @latest?.has_orders == true or @inbox.any(it => it is :ask(_) | :make_again(_, _))

pub fn send(input: Input) {
  // The controls are always live, so whatever they send has to be acted on.
  claim input is :press(_, _) | :drag(_) or identical(@inbox, old @inbox + [input])

  // A press means nothing unless there's a picture to aim at.
  has_picture = @latest is not none and @has_gpu == true
  if has_picture or input is not :press(_, _) | :drag(_) { @inbox.push(input) }
}

pub fn take_inputs() -> List<Input> { replace(edit @inbox, []) }

pub fn publish(take report: Report) { @latest = report }

// A browser may take its GPU away, as after a long sleep, and then have none for a while.
task find_gpu {
  loop {
    @has_gpu = await gpu.start()
    if @has_gpu == true {
      @gpus_found += 1
      await gpu.lost()
      @has_gpu = none
    }

    await sleep(2s)
  }
}
