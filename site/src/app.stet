// The page: it finds a GPU, and has it draw each frame.
import browser
import gpu
import graphics
import worker
import ./draw/scene { Scene }
import ./piece { Piece }
import ./samples
import ./rules/weave { finest }
import ./studio { Studio, step_seconds }

var screen: HTMLCanvasElement? = none
var has_gpu: Bool? = none

// A browser may take its GPU away, as after a long sleep, and then have none for a while.
task find_gpu {
  loop {
    @has_gpu = await gpu.start()
    if @has_gpu == true {
      await gpu.lost()
      @has_gpu = none
    }

    await sleep(2s)
  }
}

// The large sample has a core to itself. If the workers can't start, the page opens without
// samples.
fn dye_samples() -> List<Piece> {
  (small, large) = await all(
    () => await worker.run(() => samples.for_the_line()),
    () => await worker.run(() => [samples.for_the_board()]),
  )
  (small else []) + (large else [])
}

task play {
  run while @has_gpu == true and @screen is some(canvas)

  var studio = Studio(await dye_samples(), finest, 1.9, 1), scene = Scene()
  var last_frame = await Window.next_frame(), unspent = step_seconds / 4
  loop {
    now = await Window.next_frame()

    // Steps are all the same length. A hidden tab gets no frames, so the gap is limited.
    unspent = min(unspent + F32(now - last_frame) / 1000, 4.25 * step_seconds)
    last_frame = now
    graphics.resize_to_display(canvas)
    studio.resize(F32(canvas.width) / F32(max(canvas.height, 1)))
    while unspent >= step_seconds {
      studio.step()
      unspent -= step_seconds
    }

    scene.draw(canvas, studio)
  }
}

view Page() {
  <main>
    <canvas role="img" aria-label="A cloth dyed with indigo" on.mount={@screen = element}></canvas>
    if @has_gpu == false { <p>"This page needs WebGPU."</p> }
  </main>
}
