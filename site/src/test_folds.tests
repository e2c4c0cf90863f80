// Folds that a person might make by hand, for other tests to use.
import math { pi }
import shading { direction, vec2 }
import ./plane { Line }
import ./rules/bundle { Bundle, Way }
import ./stack { Stack }

// A crease at any angle, somewhere between the middle of the bundle and one of its corners.
pub data Move { corner: u8, outward: u8, degrees: u16, way: Way }

pub fn Move.line(self, stack: Stack) -> Line {
  Line {
    at: stack.outline.middle().mix(stack.outline.corner(@corner), F32(@outward) / 255),
    toward_flap: direction(F32(@degrees % 360) * pi / 180),
  }
}

pub fn stack_after(moves: [Move]) -> Stack {
  var stack = Stack.of(Bundle.flat())
  for move in moves {
    if stack.folded(move.line(stack), move.way) is some(next) { stack = next }
  }

  stack
}

// Each round folds all four corners exactly to the middle, which leaves a smaller square.
pub fn corners_to_the_middle(rounds: Int) -> List<Line> {
  var lines = List<Line>(), corner = vec2(-0.5, -0.5)
  for _ in 0..rounds {
    for _ in 0..4 {
      lines.push(Line { at: corner / 2 + 0.5, toward_flap: corner.normalize_or_zero() })
      corner = corner.perpendicular()
    }

    corner = corner.mix(corner.perpendicular(), 0.5)
  }

  lines
}
