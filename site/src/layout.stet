// Where things stand in the dye house. A unit is about a centimeter, and y runs down.
import shading { Camera2d, Vec2, vec2 }
import ./tub { Tub }

pub const board_size: F32 = 88

// The width of an opened cloth that's lying on the board.
pub const cloth_size: F32 = 80

// An open box of glass. `rim` and `floor` are the heights of its top and its bottom.
pub data Tank { left: F32, right: F32, rim: F32, floor: F32 }

pub fn Tank.surface(self) -> F32 { @rim + 5 }

pub fn Tank.middle(self) -> F32 { (@left + @right) / 2 }

// `board` is the board's center, and the washing line runs from `line_start` to `line_end`.
pub data Layout {
  camera: Camera2d,
  board: Vec2,
  vat: Tank,
  rinse: Tank,
  line_start: Vec2,
  line_end: Vec2,
}

// The tubs stand beside the board in a wide window, and below it in a tall one. `aspect` is the
// window's width over its height.
pub fn Layout.new(aspect: F32) -> Layout {
  is_wide = aspect > 1.05
  size = if is_wide { vec2(190, 100) } else { vec2(96, 168) }
  seen = vec2(max(size.x, size.y * aspect), max(size.y, size.x / aspect))
  (left, floor) = (if is_wide { 98 } else { F32(3) }, size.y - 5)
  Layout {
    camera: Camera2d { top_left: (size - seen) / 2, size: seen },
    board: vec2(48, if is_wide { 51 } else { 73 }),
    vat: Tank { left, right: left + 45, rim: floor - 42, floor },
    rinse: Tank { left: left + 49, right: left + 89, rim: floor - 42, floor },
    line_start: vec2(left - 1, if is_wide { 9 } else { 3 }),
    line_end: vec2(left + 90, if is_wide { 9 } else { 3 }),
  }
}

pub fn Layout.tank(self, tub: Tub) -> Tank {
  if tub is :vat { @vat } else { @rinse }
}

// The tubs are equally tall and equally full, so these heights serve for a bundle that's over
// either of them, or passing between the two.
pub fn Layout.rim(self) -> F32 { @vat.rim }

pub fn Layout.surface(self) -> F32 { @vat.surface() }

// The tub that a place is in, or straight above. The gap between the two is shared out.
pub fn Layout.tub_under(self, at: Vec2) -> Tub? {
  if at.x < @vat.left - 2 { return none }
  if at.x < (@vat.right + @rinse.left) / 2 { :vat } else { :rinse }
}

// Whether a place is off the board, on the way to a tub.
pub fn Layout.is_by_the_tubs(self, at: Vec2) -> Bool {
  at.x > @board.x + board_size / 2 + 6 or (at.y > @rim() + 2 and @rim() > @board.y + board_size / 2)
}

pub fn Layout.nearest_in_view(self, at: Vec2) -> Vec2 {
  at.max(@camera.top_left).min(@camera.top_left + @camera.size)
}
