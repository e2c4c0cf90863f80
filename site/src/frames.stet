// Runs the dye house in the page: it takes in input, steps 60 times a second, and draws each frame.
import browser
import graphics
import worker
import ./controls
import ./draw/scene { Scene }
import ./keeper { Keeper }
import ./listing { Listing }
import ./piece { Piece }
import ./planning
import ./report { Report }
import ./rules/weave { finest }
import ./samples
import ./saving
import ./session { Input }
import ./sheet { sheet_for }
import ./studio { Studio, step_seconds }

// What's kept may be five seconds behind, and the disk needs some of those.
const milliseconds_between_saves = 2000

// A press that stops the dyer is still a tap if it strays this far, in a picture of any size.
const slip_pixels: F32 = 10

var screen: HTMLCanvasElement? = none

pub fn draw_on(canvas: HTMLCanvasElement) { @screen = canvas }

// The cloth is kept on the CPU, so it only has to wait while there's no GPU to draw it.
task play {
  run while @screen is some(canvas)

  // The samples take seconds to dye, so they wait until the page has loaded and had a frame.
  var last_frame = await Window.next_frame(), unspent = step_seconds / 4
  (pieces, kept) = await all(() => await dye_samples(), () => await saving.load())
  var studio = Studio(pieces, finest, aspect_of(canvas), u32(Random.below(1 << 31)), kept: kept)
  var keeper = Keeper(studio), last_save = last_frame, last_piece = studio.bench.piece.id
  var scene = Scene(), scene_gpu = 0, listing = Listing()
  loop {
    frame = await next_frame_or_hiding()
    is_new_piece = replace(edit last_piece, studio.bench.piece.id) != studio.bench.piece.id
    if frame is none or is_new_piece or last_frame - last_save >= milliseconds_between_saves {
      if keeper.pieces_to_save(studio) is some(snapshots) { saving.save(snapshots) }
      last_save = last_frame
    }

    now = frame else continue
    elapsed = F32(now - replace(edit last_frame, now)) / 1000
    if session.has_gpu != true { continue }
    if replace(edit scene_gpu, session.gpus_found) != session.gpus_found { scene = Scene() }

    graphics.resize_to_display(canvas)
    studio.resize(aspect_of(canvas))
    for input in session.take_inputs() { apply(input, edit studio, canvas) }

    // Steps are all the same length. A slow device falls behind, and doesn't try to catch up.
    unspent = min(unspent + elapsed, 4.25 * step_seconds)
    while unspent >= step_seconds {
      studio.step()
      unspent -= step_seconds
    }

    scene.draw(canvas, studio)
    session.publish(Report.of(studio))
    planning.follow(studio.bench.piece, edit listing, controls.is_plan_shown())
  }
}

// A hidden tab has no frames, so this also wakes, with none, when the tab is hidden or shown.
fn next_frame_or_hiding() -> F64? {
  await race(
    () => some(await Window.next_frame()),
    () => {
      await Window.wait_for(["visibilitychange"])
      none
    },
  )
}

fn aspect_of(canvas: HTMLCanvasElement) -> F32 {
  F32(max(canvas.client_width, 1)) / F32(max(canvas.client_height, 1))
}

// The large sample has a core to itself. If the workers can't start, the page opens without
// samples.
fn dye_samples() -> List<Piece> {
  (small, large) = await all(
    () => await worker.run(() => samples.for_the_line()),
    () => await worker.run(() => [samples.for_the_board()]),
  )

  (small else []) + (large else [])
}

fn apply(input: Input, edit studio: Studio, canvas: HTMLCanvasElement) {
  camera = studio.layout.camera
  match input {
    :press(at, tool) => {
      slip = slip_pixels * camera.size.x / F32(max(canvas.client_width, 1))
      studio.press(camera.top_left + at * camera.size, tool, slip: slip)
    }
    :drag(at) => studio.drag(camera.top_left + at * camera.size)
    :release => studio.release()
    :cancel => studio.cancel_gesture()
    :ask(order) => studio.ask(order)
    :make_again(last_step, changes) => studio.make_again(last_step: last_step, changes: changes)
    :save_sheet => {
      sheet = sheet_for(studio.bench.piece)
      Files.download(Files.from_bytes("indigo-plan.html", "text/html", sheet.text()))
    }
    :make_recipe(recipe) => studio.make_recipe(recipe)
    :show_recipes => studio.show_recipes()
    :stay_on_this_piece => studio.stay_on_this_piece()
    :interrupt_recipe => studio.interrupt_recipe()
    :stop_dyer => studio.stop_dyer()
    :peek(is_wanted) => studio.is_peek_wanted = is_wanted
  }
}
