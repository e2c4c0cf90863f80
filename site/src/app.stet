// The page: the picture of the dye house, with the tools and the ledger below it.
import browser
import shading { Vec2, vec2 }
import ./controls { Tools }
import ./frames
import ./ledger { Ledger }
import ./report { Label, Peg, Report }
import ./saving
import ./session

view Page() {
  <main class="dark" on.keydown.escape={session.send(:stop_dyer)}>
    <Picture labels={session.latest?.labels else []} pegs={session.latest?.pegs else []}/>
    <Desk report={session.latest else Report {}}/>
  </main>
}

view Picture(labels: [Label], pegs: [Peg]) {
  // A second finger is ignored while the first is down.
  var pointer: Int? = none

  fn press(event: PointerEvent) {
    if @pointer is not none or event.button != 0 { return }
    @pointer = event.id
    session.send(:press(place_of(event), controls.tool(event.shift)))
  }

  fn lift(event: PointerEvent, input: session.Input) {
    if @pointer != event.id { return }
    @pointer = none
    session.send(input)
  }

  <div class="picture">
    <canvas
      role="img"
      aria-label="A cloth on a board, beside a washing line, a vat of indigo and a tub of rinse water"
      class.pressed={@pointer is not none}
      on.mount={frames.draw_on(element)}
      on.pointerdown={press(event)}
      on.pointermove={if @pointer == event.id { session.send(:drag(place_of(event))) }}
      on.pointerup={lift(event, :release)}
      on.pointercancel={lift(event, :cancel)}
    ></canvas>
    for label in labels {
      <span class="tag" style.left="{label.at.x * 100}%" style.top="{label.at.y * 100}%">
        {label.text}
      </span>
    }
    // These are for a keyboard. A pointer goes through them to the canvas.
    for number, peg in pegs key number {
      <button
        class="peg plain"
        aria-label="Take down piece {number + 1}"
        style.left="{peg.at.x * 100}%"
        style.top="{peg.at.y * 100}%"
        style.width="{peg.width * 100}%"
        on.click={session.send(:ask(:take_down(peg.id)))}
      ></button>
    }
    if saving.trouble is some(trouble) { <p class="trouble" role="alert">{trouble.words}</p> }
    if session.has_gpu == false {
      <p class="notice">"This page needs WebGPU."</p>
    } else if session.latest is none {
      <p class="notice">"Warming the vat…"</p>
    }
  </div>
}

fn place_of(event: PointerEvent) -> Vec2 {
  vec2(F32(event.x / max(event.width, 1.0)), F32(event.y / max(event.height, 1.0)))
}

view Desk(report: Report) {
  <footer>
    <Tools report={report}/>
    <div class="notes">
      <h1>"Folded Cloth, Indigo Vat"</h1>
      <p role="status">{report.activity else controls.hint(report)}</p>
      <p class="bundle">
        "{report.layers.with_noun("layer", "layers")}, "
        <span>{report.clamps.with_noun("clamp", "clamps")}</span>
      </p>
      <Sum ledger={report.ledger}/>
    </div>
  </footer>
}

view Sum(ledger: Ledger) {
  <p class="ledger">
    "{ledger.taken.with_commas()} mg from the vat = "
    <span class="green">"{ledger.green.with_commas()} green"</span>
    " + "
    <span class="blue">"{ledger.blue.with_commas()} blue"</span>
    " + "
    <span class="rinsed">"{ledger.rinse.with_commas()} rinsed"</span>
  </p>
}
