import ./plane { to_point, to_vec }

fn layers_and_corners(folding: Folding) -> (Int, Int) {
  pieces = panels.of(folding.bundle())
  (pieces.size, Outline.around(pieces).corners.size)
}

test "each folding makes the bundle that it's named for" {
  expect layers_and_corners(:snowflake) == (32, 3)
  expect layers_and_corners(:triangles) == (32, 3)
  expect layers_and_corners(:squares) == (16, 4)
  expect layers_and_corners(:fan).0 == 16
  expect layers_and_corners(:star).0 == 12
  expect layers_and_corners(:pleats) == (8, 4)
  expect layers_and_corners(:bias).0 == 8
}

test "a snowflake's triangle has equal sides" {
  outline = Folding.snowflake.outline()
  for k in 0..3 {
    expect ((outline.corner(k) - outline.corner(k + 1)).length() - 0.2887).abs() < 0.003
  }
}

// The panels are what's drawn, so they have to agree with the rules about where the cloth is.
fn expect_drawn_in_place(x: u8, y: u8) {
  point = to_point(vec2(F32(x) + 0.37, F32(y) + 0.61) / 256)
  for folding in Folding.all {
    bundle = folding.bundle()
    (place, pieces) = (bundle.place_of(point), panels.of(bundle))
    if pieces.first_where(it => it.height == place.height) is some(panel) {
      expect Outline.around([panel]).margin(to_vec(place.at)) > -0.002
      expect panel.home_of(place.at, bundle) == point
      continue
    }

    // A crease that runs along a panel's edge can leave a sliver behind, at a height of its own.
    // That's drawn as part of the panel, which has to be in the same place.
    expect bundle.is_near_an_edge(point, panels.sliver)
    expect pieces.any(panel => {
      drift = to_vec(panel.home_of(place.at, bundle)) - to_vec(point)
      Outline.around([panel]).margin(to_vec(place.at)).abs() < 0.002 and drift.length() < 0.003
    })
  }
}

test "every point of the cloth is drawn where it lies" (x: u8, y: u8) {
  expect_drawn_in_place(x, y)
}

test "so is a point that one crease lays exactly on another" {
  expect_drawn_in_place(18, 10)
  expect_drawn_in_place(14, 65)
}

test "a line comes back from its crease" (degrees: u16, shift: i8) {
  line = Line {
    at: vec2(0.3 + F32(shift) / 30, 0.8),
    toward_flap: direction(F32(degrees % 360) * pi / 180),
  }

  again = Line.of(line.to_crease())
  expect again.toward_flap.dot(line.toward_flap) > 0.9999 and again.depth(line.at).abs() < 0.002
}
