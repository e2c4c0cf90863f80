// The folded shape of the cloth: where each point of it lies, and which points lie against it.
import ./crease { Crease, ExactPoint, Point, mirror_is_reversible }

// The cloth is a square from (0, 0) to (width, width).
pub const width = 16_384
pub const max_folds = 16

// Up is toward the dyer, who looks down on the bundle.
pub type Way = up | down

fn Way.opposite(self) -> Way {
  if self is :up { :down } else { :up }
}

// A place in the bundle. Heights only put the layers in order, so there are gaps between them.
pub data Place { at: Point, height: Int }

// A fold swings its flap half a turn about a hinge, which is clear above the bundle or clear below.
// A layer at height h lands at `hinge - h`.
pub data Fold { crease: Crease, hinge: Int }

pub fn Fold.way(self) -> Way {
  if @hinge > 0 { :up } else { :down }
}

pub fn Fold.swing(self, place: Place) -> Place {
  Place { at: @crease.mirror(place.at), height: @hinge - place.height }
}

// Whether a layer at this height, just after the fold, is part of its flap.
pub fn Fold.has_lifted(self, height: Int) -> Bool { 2 * height.abs() > @hinge.abs() }

// Each hinge is three times as far out as the last, which clears every layer so far.
pub type Bundle { pub readonly folds: List<Fold> = [] }
  claim @folds.size <= 16
  claim every k in 0..@folds.size { @folds[k].hinge.abs() == span(@folds, k) }

pub fn Bundle.flat() -> Bundle { Bundle {} }

// Makes again the folds that were kept from an earlier visit, if they can be made.
pub fn Bundle.restored(folds: [Fold]) -> Bundle? {
  claim if result is some(bundle) { bundle.folds == folds }

  var bundle = Bundle.flat()
  for fold in folds {
    if not (fold.crease.is_sound() and bundle.fold(fold.crease, fold.way())) { return none }
  }

  if bundle.folds == folds { bundle } else { none }
}

// After the first `count` folds, no layer is as much as half of this from height 0.
fn span(folds: [Fold], count: Int) -> Int {
  if count == 0 { 1 } else { 3 * folds[count - 1].hinge.abs() }
}

pub fn is_on_cloth(point: Point) -> Bool { 0 <= point.x < width and 0 <= point.y < width }

// Lays the crease's flap on top of the bundle, or tucks it underneath. Returns false, and does
// nothing, if the bundle can take no more folds.
pub fn Bundle.fold(edit self, crease: Crease, way: Way) -> Bool {
  claim result == (old @folds.size < max_folds)
  claim @folds.size == old @folds.size + (if result { 1 } else { 0 })
  claim @folds[..old @folds.size] == old @folds
  claim if result {
    @folds[@folds.size - 1].crease == crease and @folds[@folds.size - 1].way() == way
  }

  if @folds.size == max_folds { return false }
  reach = span(@folds, @folds.size)
  @folds.push(Fold { crease, hinge: if way is :up { reach } else { -reach } })
  true
}

// Opens the last fold, and returns it.
pub fn Bundle.unfold(edit self) -> Fold? {
  claim result == (old @folds).last()
  claim @folds == (old @folds)[..max(old @folds.size - 1, 0)]

  @folds.pop()
}

// ## What the claims mean, in numbers that can't overflow

spec data ExactPlace { at: ExactPoint, height: Int }

spec fn Place.exact(self) -> ExactPlace { ExactPlace { at: @at.exact(), height: @height } }

// Where a point of the cloth lies once the first `count` folds have been made.
spec fn Bundle.folded(self, count: Int, point: Point) -> ExactPlace {
  require 0 <= count <= @folds.size
  decreases count

  if count == 0 { return ExactPlace { at: point.exact(), height: 0 } }
  (fold, place) = (@folds[count - 1], @folded(count - 1, point))
  if fold.crease.exact_depth(place.at) <= 0 { return place }
  ExactPlace { at: fold.crease.exact_mirror(place.at), height: fold.hinge - place.height }
}

// Whether `far` is straight above `near`, or straight below it.
spec fn is_past(near: ExactPlace, far: ExactPlace, way: Way) -> Bool {
  far.at == near.at
    and (if way is :up { far.height > near.height } else { far.height < near.height })
}

// Whether point b lies straight on top of point a, with no cloth between them.
pub spec fn Bundle.is_stacked(self, a: Point, b: Point) -> Bool {
  (lower, upper) = (@folded(@folds.size, a), @folded(@folds.size, b))
  is_on_cloth(b) and is_past(lower, upper, :up) and every other: Point {
    not (is_on_cloth(other)
      and is_past(lower, @folded(@folds.size, other), :up)
      and is_past(@folded(@folds.size, other), upper, :up))
  }
}

// Whether there's any cloth straight above a point of the cloth, or straight below it.
pub spec fn Bundle.hides(self, point: Point, way: Way) -> Bool {
  any other: Point {
    is_on_cloth(other) and is_past(@folded(@folds.size, point), @folded(@folds.size, other), way)
  }
}

// Whether the folds have left some point of the cloth at (x, y).
pub spec fn Bundle.has_cloth_at(self, x: Int, y: Int) -> Bool {
  any point: Point {
    is_on_cloth(point) and @folded(@folds.size, point).at == ExactPoint { x, y }
  }
}

// ## Folding and unfolding a point

// Where the folds have taken a point of the cloth.
pub fn Bundle.place_of(self, point: Point) -> Place {
  claim result.exact() == @folded(@folds.size, point)

  var place = Place { at: point, height: 0 }
  for fold in @folds {
    if fold.crease.lifts(place.at) { place = fold.swing(place) }
  }

  place
}

// Where whatever lies at a place ends up, once the folds are opened from the last to the first.
pub fn Bundle.opened(self, place: Place) -> Place {
  claim every point: Point {
    if place.exact() == @folded(@folds.size, point) { result == Place { at: point, height: 0 } }
  }

  var opened = place, count = @folds.size
  while count > 0 {
    invariant every point: Point {
      if place.exact() == @folded(@folds.size, point) { opened.exact() == @folded(count, point) }
    }

    count -= 1
    proof fold_is_reversible(self, count)
    if @folds[count].has_lifted(opened.height) { opened = @folds[count].swing(opened) }
  }

  opened
}

// Every layer is clear of the next hinge, so its height says whether that fold lifted it, and the
// mirror takes it back exactly.
proof fn fold_is_reversible(bundle: Bundle, count: Int) {
  require 0 <= count < bundle.folds.size

  spec crease = bundle.folds[count].crease
  claim every point: Point {
    at = bundle.folded(count, point).at
    2 * bundle.folded(count, point).height.abs() < bundle.folds[count].hinge.abs()
      and crease.exact_mirror(crease.exact_mirror(at)) == at
      and crease.exact_depth(crease.exact_mirror(at)) == -crease.exact_depth(at)
  } by {
    mirror_is_reversible(crease, bundle.folded(count, point).at)
  }
}

pub proof fn unfolding_returns_every_point(bundle: Bundle, point: Point) {
  claim bundle.opened(bundle.place_of(point)) == Place { at: point, height: 0 }
}

proof fn no_two_points_share_a_place(bundle: Bundle, count: Int) {
  require 0 <= count <= bundle.folds.size
  decreases count
  claim every a: Point {
    every b: Point {
      if bundle.folded(count, a) == bundle.folded(count, b) { a == b }
    }
  }

  if count == 0 { return }
  no_two_points_share_a_place(bundle, count - 1)
  fold_is_reversible(bundle, count - 1)
}

// ## Finding the layers that touch

// The point of the cloth that lies on top of this one, or none if it's on top of the bundle.
pub fn Bundle.point_above(self, point: Point) -> Point? {
  claim every other: Point { @is_stacked(point, other) == (result == other) }
  claim (result is none) == not @hides(point, :up)

  proof no_two_points_share_a_place(self, @folds.size)
  @first_met(@folds.size, @place_of(point), :up)
}

// Whether a place has no cloth under it.
pub fn Bundle.is_lowest(self, place: Place) -> Bool {
  claim every point: Point {
    if place.exact() == @folded(@folds.size, point) { result == not @hides(point, :down) }
  }

  @first_met(@folds.size, place, :down) is none
}

// Whether a point of the cloth is within about this distance of a hem or a crease.
pub fn Bundle.is_near_an_edge(self, point: Point, distance: Int) -> Bool {
  if min(point.x, point.y) <= distance or max(point.x, point.y) >= width - distance { return true }
  var at = point
  for fold in @folds {
    depth = fold.crease.depth(at)
    if depth.abs() <= distance { return true }
    if depth > 0 { at = fold.crease.mirror(at) }
  }

  false
}

// Whether any layer of the bundle lies at a point.
pub fn Bundle.covers(self, at: Point) -> Bool {
  claim result == @has_cloth_at(at.x, at.y)

  // The needle starts above every layer.
  prove every point: Point {
    2 * @folded(@folds.size, point).height.abs() < span(@folds, @folds.size)
  }

  @first_met(@folds.size, Place { at, height: span(@folds, @folds.size) }, :down) is not none
}

// The first point of the cloth that a needle meets if it's pushed up or down from a place, when
// only the first `count` folds have been made.
fn Bundle.first_met(self, count: Int, from: Place, way: Way) -> Point? {
  require 0 <= count <= @folds.size
  decreases count
  claim if result is some(met) {
    is_on_cloth(met) and is_past(from.exact(), @folded(count, met), way)
  }

  claim every other: Point {
    if is_on_cloth(other) and is_past(from.exact(), @folded(count, other), way) {
      result is some(met) and not is_past(@folded(count, other), @folded(count, met), way)
    }
  }

  if count == 0 {
    is_ahead = if way is :up { from.height < 0 } else { from.height > 0 }
    return if is_ahead and is_on_cloth(from.at) { from.at } else { none }
  }

  // A needle that's already clear of the bundle needn't look at its layers.
  prove every other: Point { 2 * @folded(count, other).height.abs() < span(@folds, count) }

  if 2 * (if way is :up { from.height } else { -from.height }) > span(@folds, count) { return none }

  fold = @folds[count - 1]
  proof fold_is_reversible(self, count - 1)
  proof mirror_is_reversible(fold.crease, from.at.exact())
  depth = fold.crease.depth(from.at)
  if depth > 0 { return none }
  if depth == 0 { return @first_met(count - 1, from, way) }

  // The flap is the earlier bundle upside down, so the needle goes through that the other way.
  back = way.opposite()
  if fold.way() == way {
    @first_met(count - 1, from, way) else @first_met(count - 1, fold.swing(from), back)
  } else {
    @first_met(count - 1, fold.swing(from), back) else @first_met(count - 1, from, way)
  }
}

// ## Finding the layers that are bent around others

// Whether a fold has bent cloth across the short way from a place to a point beside it, so that
// nothing can slip along between the layers from one to the other.
pub fn Bundle.is_shut_off(self, place: Place, beside: Point) -> Bool {
  // The folds are opened one by one, and both ends of the way are carried along with its layer.
  var from = place, to = beside
  for count in reverse 0..@folds.size {
    fold = @folds[count]
    (image, is_lifted) = (fold.crease.mirror(to), fold.has_lifted(from.height))
    if is_lifted { from = fold.swing(from) }

    // What was underneath goes round the outside of a flap that's laid on top.
    outward = fold.way().opposite()
    if fold.crease.lifts(to) and @has_layer_across(count, to, image, from.height, outward) {
      return true
    }

    if is_lifted { to = image }
  }

  false
}

// Whether one flat layer lies at both of two points, somewhere above or below a height, when only
// the first `count` folds have been made.
fn Bundle.has_layer_across(self, count: Int, a: Point, b: Point, height: Int, way: Way) -> Bool {
  require 0 <= count <= @folds.size
  decreases count

  if count == 0 {
    is_ahead = if way is :up { height < 0 } else { height > 0 }
    return is_ahead and is_on_cloth(a) and is_on_cloth(b)
  }

  Fold { crease, hinge } = @folds[count - 1]
  if crease.lifts(a) or crease.lifts(b) { return false }
  @has_layer_across(count - 1, a, b, height, way)
    or @has_layer_across(
      count - 1,
      crease.mirror(a),
      crease.mirror(b),
      hinge - height,
      way.opposite(),
    )
}
