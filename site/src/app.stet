// The page: it finds a GPU, and has it draw each frame.
import browser
import gpu
import graphics
import random
import ./draw/scene { Scene }
import ./layout { Layout }
import ./recipes { Recipe }
import ./rules/cloth { Cloth }
import ./rules/weave { Weave }

var screen: HTMLCanvasElement? = none
var has_gpu: Bool? = none

// A browser may take its GPU away, as after a long sleep, and then have none for a while.
task find_gpu {
  loop {
    @has_gpu = await gpu.start()
    if @has_gpu == true {
      await gpu.lost()
      @has_gpu = none
    }

    await sleep(2s)
  }
}

task play {
  run while @has_gpu == true and @screen is some(canvas)

  var cloth = Cloth(Weave { across: 96, seed: 1 }), rng = random.new(1)
  for step in Recipe.moons.steps(edit rng) { step.rush(edit cloth) }
  scene = Scene(cloth)
  loop {
    now = await Window.next_frame()
    graphics.resize_to_display(canvas)
    layout = Layout(F32(canvas.width) / F32(max(canvas.height, 1)))
    scene.draw(canvas, layout, cloth, F32(now / 1000))
  }
}

view Page() {
  <main>
    <canvas role="img" aria-label="A cloth dyed with indigo" on.mount={@screen = element}></canvas>
    if @has_gpu == false { <p>"This page needs WebGPU."</p> }
  </main>
}
