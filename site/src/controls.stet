// The tools, and the buttons that go with each.
import icons { Icon }
import widgets/tabs
import ./foldings { Folding }
import ./gesture { Tool }
import ./planning { PlanTools }
import ./recipes { Recipe }
import ./report { Report }
import ./rules/clamp { Shape }
import ./session
import ./techniques { Technique }

table Mode | label: Str | hint: Str {
  watch    | "Watch"    | "The dyer is resting. Press a piece on the line to take it down."
  fold     | "Fold"     | "Drag a corner or an edge to fold it. Tuck under sends it below, and Shift swaps."
  clamp    | "Clamp"    | "Press the cloth to clamp it, and drag for size. Tap a block to take it off."
  dip      | "Dip"      | "Drag the cloth into a tub, and hold it there. It hangs from where you grip it."
  plan     | "Plan"     | "These are this piece's steps. Change any seconds or depths, and make it again."
}

var mode = Mode.watch
var shape = Shape.disc
var pattern = Recipe.snow_flowers
var is_peeking = true
var is_tucking = false

pub fn tool(is_shifted: Bool) -> Tool {
  match @mode {
    :watch | :fold | :plan => :fold(if is_shifted != @is_tucking { :down } else { :up })
    :clamp => :clamp(@shape)
    :dip => :dip
  }
}

pub fn hint(report: Report) -> Str {
  if @mode is :fold and not report.can_fold {
    "The bundle won't take another fold."
  } else if @mode is :plan and planning.standing is :stopped {
    "This plan has stopped, but it can be made as far as any of its steps."
  } else if @mode is :plan and planning.standing is :missing {
    "This piece has no plan."
  } else {
    @mode.hint
  }
}

pub fn is_plan_shown() -> Bool { @mode is :plan }

// Whoever picks up a tool is taking over from the dyer, but a plan can be read as it's carried out.
fn choose(chosen: Mode) {
  @mode = chosen
  match chosen {
    :watch => {}
    :plan => session.send(:stay_on_this_piece)
    :fold | :clamp | :dip => session.send(:interrupt_recipe)
  }
}

fn order(technique: Technique) { session.send(:ask(:technique(technique))) }

pub view Tools(report: Report) {
  <div class="tools">
    <tabs.Tabs
      id="tools"
      aria-label="Tools"
      items={Mode.all}
      selected={@mode}
      on.select={choose(value)}
    >
      view label(it) { {it.label} }
    </tabs.Tabs>
    <tabs.Panel id="tools" class="choices">
      match @mode {
        :watch => <Recipes is_showing_all={report.is_showing_recipes}/>
        :fold => <Foldings/>
        :clamp => <Shapes/>
        :dip => <Dips/>
        :plan => <PlanTools/>
      }
    </tabs.Panel>
    <div class="finishing">
      <button
        disabled={report.is_flat and report.clamps == 0 and not session.has_orders}
        on.click={order(:unfold)}
      >
        <Icon name={icons.unfold_horizontal}/>
        if report.is_flat and report.clamps > 0 { "Unclamp" } else { "Unfold" }
      </button>
      <button on.click={order(:air)}><Icon name={icons.wind}/>"Air it"</button>
      <button on.click={order(:rinse)}><Icon name={icons.droplets}/>"Rinse"</button>
      <button class="primary" on.click={session.send(:ask(:new_cloth))}>
        <Icon name={icons.plus}/>"New cloth"
      </button>
    </div>
  </div>
}

view Recipes(is_showing_all: Bool) {
  <button
    aria-pressed={is_showing_all}
    on.click={session.send(if is_showing_all { :interrupt_recipe } else { :show_recipes })}
  >
    <Icon name={if is_showing_all { icons.pause } else { icons.play }}/>"All in turn"
  </button>
  <select aria-label="Pattern" value={edit @pattern}>
    for recipe in Recipe.all { <option value={recipe.name}>{recipe.title}</option> }
  </select>
  <button on.click={session.send(:make_recipe(@pattern))}>"Make it"</button>
  <span class="invitation">"Or drag the cloth, and dye your own."</span>
}

view Foldings() {
  for folding in Folding.all {
    <button on.click={order(:fold(folding))}>{folding.label}</button>
  }
  <button on.click={order(:open_last_fold)}>"Open last fold"</button>
  <label><input type="checkbox" role="switch" checked={edit @is_tucking}/>"Tuck under"</label>
}

view Shapes() {
  for it in Shape.all {
    <button aria-pressed={@shape == it} on.click={@shape = it}>{it.label}</button>
  }
  <button on.click={order(:clamp(@shape))}>"Clamp the middle"</button>
}

view Dips() {
  <button on.click={order(:dip_corner)}>"Dip a corner"</button>
  <button on.click={order(:dip_edge)}>"Dip an edge"</button>
  <button on.click={order(:dip_all)}>"Dip it all"</button>
  <label>
    <input
      type="checkbox"
      role="switch"
      checked={edit @is_peeking}
      on.change={session.send(:peek(checked))}
    />
    "Peek inside while dipping"
  </label>
}
