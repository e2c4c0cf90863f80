// Setting a studio up and letting it run, for other tests to use.
import ./listing { cards_for }
import ./rules/weave { Across }
import ./studio { Studio }
import ./techniques { Technique }

// The dyer is resting, and the cloth is `across` cells wide. The page's is 256, which is slow.
pub fn with_white_cloth(across: Across, aspect: F32 = 1.9, seed: u32 = 1) -> Studio {
  var studio = Studio([], across, aspect, seed)
  studio.stop_dyer()
  studio
}

// No time passes, so they're all waiting before the first begins.
pub fn line_up(edit studio: Studio, techniques: [Technique]) {
  for technique in techniques { studio.ask(:technique(technique)) }
}

pub fn wait(edit studio: Studio, seconds: Int) { wait_moments(edit studio, seconds * 60) }

// There are sixty moments in a second.
pub fn wait_moments(edit studio: Studio, moments: Int) {
  for _ in 0..moments { studio.step() }
}

// The words for each step in the plan of the piece on the bench.
pub fn listed(studio: Studio) -> List<Text> {
  cards_for(studio.bench.piece).map(card => card.words)
}
