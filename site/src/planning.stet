// The Plan tab: the steps of the piece that's being worked on, and the buttons that make it again.
import ./changes { Change, Draft, Refusal }
import ./figures { Figures }
import ./listing { Card, Listing, remark_on }
import ./piece { Piece }
import ./plan { Standing }
import ./session
import ./sketch { Mark, sketch_size }

var piece_id: u32? = none
pub var standing = Standing.whole
var cards: List<Frozen<Card>> = []

// By the place in the plan of the act that they're beside.
var drafts = Map<Size, Draft>()

// This is told of the piece on the bench at every frame.
pub fn follow(piece: Piece, edit listing: Listing, is_shown: Bool) {
  if @piece_id != piece.id { (@piece_id, @drafts) = (piece.id, Map()) }
  @standing = piece.plan.standing
  if is_shown and listing.catch_up(piece) { @cards = listing.cards }
}

// Nothing is made from a refused draft, and the focus goes to it.
fn make_again(last_step: Size?) {
  var wanted = Map<Size, Change>()
  for step, card in @cards {
    if last_step is some(last) and step > last { break }
    (some(draft), some(figures)) = (@drafts.get(card.act), card.figures) else continue
    wanted[card.act] = draft.read(figures) catch refusal {
      Window.focus("{if refusal is :seconds { "seconds" } else { "depth" }}-{step + 1}")
      return
    }
  }

  session.send(:make_again(last_step, wanted))
}

pub view PlanTools() {
  if @standing is :whole {
    <button on.click={make_again(none)}>"Make it again"</button>
  }
  <button on.click={session.send(:save_sheet)}>"Save sheet"</button>
  <section class="plan" aria-label="Steps" tabindex="0">
    if remark_on(@standing) is some(remark) {
      <p class="remark">{remark}</p>
    } else if @cards.is_empty() {
      <p class="remark">"Nothing has been done to this cloth yet."</p>
    }
    <ol>
      for step, card in @cards key step {
        <Step step={step} card={card}/>
      }
    </ol>
  </section>
}

view Step(step: Size, card: Frozen<Card>) {
  <li>
    <Sketch marks={card.marks}/>
    <p class="words"><b>"{step + 1}."</b>" {card.words}"</p>
    if card.figures is some(figures) {
      <Changes number={step + 1} act={card.act} figures={figures}/>
    }
    <button
      class="to-here"
      aria-label="Make it to here, step {step + 1}"
      on.click={make_again(step)}
    >
      "Make it to here"
    </button>
  </li>
}

// The words beside it say all that it shows.
view Sketch(marks: [Mark]) {
  <svg viewBox="0 0 {sketch_size} {sketch_size}" aria-hidden="true" stroke-linejoin="round">
    for k, mark in marks key k {
      <path
        d={mark.path}
        fill={mark.ink.fill}
        stroke={mark.ink.stroke}
        stroke-width={mark.ink.width}
        stroke-dasharray={mark.ink.dashes}
      />
    }
  </svg>
}

fn refusal_of(draft: Draft, figures: Figures) -> Refusal? {
  _ = draft.read(figures) catch refusal { return refusal }
  none
}

// The fields are empty until they're typed in, since a step's own figures may still be growing.
view Changes(number: Int, act: Size, figures: Figures) {
  live draft = @drafts.get(act) else Draft {}
  live refusal = refusal_of(@draft, figures)

  <div class="changes">
    "Change to"
    <label>
      <input
        id="seconds-{number}"
        inputmode="decimal"
        autocomplete="off"
        aria-label="Seconds for step {number}"
        aria-invalid={@refusal is some(:seconds)}
        placeholder="{figures.seconds}"
        value={@draft.seconds}
        on.input={@drafts.get_or_insert(act, Draft {}).seconds = value}
      />
      "s"
    </label>
    if figures.depth is some((level, _)) {
      <label>
        <input
          id="depth-{number}"
          inputmode="decimal"
          autocomplete="off"
          aria-label="Depth for step {number}, in cm"
          aria-invalid={@refusal is some(:depth(_))}
          placeholder={if level is :centimeters(deep) { "{deep}" } else { "all" }}
          value={@draft.depth}
          on.input={@drafts.get_or_insert(act, Draft {}).depth = value}
        />
        "cm"
      </label>
      <button
        aria-label="All of it, step {number}"
        on.click={@drafts.get_or_insert(act, Draft {}).depth = "all"}
      >
        "All of it"
      </button>
    }
    if @refusal is some(refusal) {
      <p id="refusal-{number}" role="alert" on.mount={Window.scroll_into_view("refusal-{number}")}>
        {refusal.reason()}
      </p>
    }
  </div>
}
