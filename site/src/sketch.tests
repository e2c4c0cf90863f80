import ./acts { Stay }
import ./plane { to_point }
import ./rules/bundle { Way }

// The flat cloth runs from 100 to 900 in a sketch.
fn drawn(acts: [Act]) -> List<Mark> {
  before = Stage.flat().after(acts[..acts.size - 1]) else panic("no stage")
  sketch(acts[acts.size - 1], before, Stage.flat().after(acts) else panic("no stage"))
}

fn polygons_in(path: Str) -> List<List<Vec2>> {
  path.replace("Z", "")
    .split('M')
    .list()[1..]
    .map(polygon => polygon.split(' ').list().map(point => {
      [x, y] = point.split(',').list().filter_map(it => it.to_int()) else panic("no point")
      vec2(F32(x), F32(y))
    }))
}

// SVG fills wherever a path winds round a point.
fn Mark.fills(self, at: Vec2) -> Bool {
  var winding = 0
  for corners in polygons_in(@path) {
    for k, from in corners {
      to = corners[(k + 1) % corners.size]
      side = (to - from).cross(at - from)
      if from.y <= at.y < to.y and side > 0 { winding += 1 }
      if to.y <= at.y < from.y and side < 0 { winding -= 1 }
    }
  }

  winding != 0
}

fn ink_at(marks: [Mark], x: F32, y: F32) -> Ink? {
  marks.last_where(mark => mark.fills(vec2(x, y)))?.ink
}

const left_quarter = Line { at: vec2(0.25, 0), toward_flap: vec2(-1, 0) }

test "a fold is drawn before it's made, with its flap shaded and its crease right across" {
  (way, ink) = each((Way.up, Ink.over), (Way.down, Ink.under))
  marks = drawn([:fold(left_quarter.to_crease(), way, 2)])
  expect [50, 110, 290, 310, 890, 950].map(x => ink_at(marks, F32(x), 500))
    == [Ink.paper, :flap, :flap, :cloth, :cloth, :paper].map(it => some(it))
  expect marks[3].ink == ink
    and polygons_in(marks[3].path) is [[from, to]]
    and from.x == 300
    and to.x == 300
    and min(from.y, to.y) <= 0
    and max(from.y, to.y) >= 1000
}

test "an opening is drawn as the bundle that it leaves" {
  fold = Act.fold(left_quarter.to_crease(), :up, 2)
  expect ink_at(drawn([fold, :air(60)]), 110, 500) == Ink.paper
  expect ink_at(drawn([fold, :open]), 110, 500) == Ink.cloth
}

test "the liquid is drawn up to where it was at its deepest" {
  (shallow, deepest) =
    (left_quarter.to_crease(), Line { ..left_quarter, at: vec2(0.75, 0) }.to_crease())
  marks =
    drawn([:stay(Stay { tub: :vat, waterlines: [shallow, deepest, shallow], deepest, green: 0 })])
  for y in [110, 890] {
    expect [5, 690, 710].map(x => ink_at(marks, F32(x), F32(y)))
      == [Ink.vat, :vat, :cloth].map(it => some(it))
  }
}

test "a block is drawn over the cloth that it keeps the dye out of" {
  clamp = Clamp {
    shape: each(Shape.all),
    center: to_point(vec2(0.45, 0.55)),
    reach: to_point(direction(each(0, 0.6, 4.5)) * 0.4),
  }

  marks = drawn([:clamp(clamp)])
  for k in 0..900 {
    at = vec2(F32(k % 30) + 0.5, F32(k / 30) + 0.5) / 30
    around = regular(8).map(it => clamp.covers(to_point(at + it * 0.005)))
    if around.has(true) and around.has(false) { continue }
    expect (ink_at(marks, 100 + at.x * 800, 100 + at.y * 800) == Ink.block) == around[0]
  }
}
