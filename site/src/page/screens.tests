// What fits on a screen, in each of the layouts in style.css.
import shading { vec2 }
import test_tabs { BrowserTab, css, wait }
import ../layout { Layout }
import ../piece { Piece }
import ../recipes
import ../record { Record }
import ../rules/dye { supply_per_cell }
import ../rules/weave { Weave }
import ../test_files { file_with }
import ./test_page { begin_visit, is_in_view, ledger, look, open_dye_house, pass, reload, seen }

with test_tabs

const tools: List<Text> = ["Watch", "Fold", "Clamp", "Dip", "Plan"]

// ## The tools

test "at any width, every button and the count of layers are in view, and the picture doesn't jump" {
  set_time_limit(4m)
  tab = begin_visit(has_touch: each(false, true))
  for width in 360..=1440 by 40 {
    tab.resize(width, 640)
    height = tab.bounding_box(css("canvas")).height
    for tool in ["Fold", "Clamp", "Dip", "Watch"] {
      tab.click(tool)
      expect not tab.overflows_horizontally(css(".choices"))
      expect not tab.overflows_horizontally(css("footer"))
      expect tab.bounding_box(css("canvas")).height == height
    }

    expect is_in_view(tab, css(".bundle"), width, 640)
    tab.click("Plan")
    expect is_in_view(tab, css(".plan"), width, 640)
    expect not tab.bounding_box(css(".plan")).overlaps(tab.bounding_box(css("canvas")))
    tab.click("Watch")
  }
}

test "on a phone the tubs are below the board, and every tool fits" {
  set_time_limit(4m)
  tab = open_dye_house(width: 360, height: 640)
  look(tab)
  expect seen(tab, 84, 37) == :blue and seen(tab, 25, 145) == :green
  pass(tab, 70ms)
  height = tab.bounding_box(css("canvas")).height
  for tool in ["Fold", "Clamp", "Dip"] {
    tab.click(tool)
    expect not tab.overflows_horizontally(css("footer"))
    expect tab.bounding_box(css("canvas")).height == height
  }
}

test "on a phone, Air it and the other finishing buttons are in view with every tool" {
  set_time_limit(4m)
  tab = begin_visit(width: 390, height: 700, has_touch: true)
  tab.tap("New cloth")
  wait(1500ms)
  finishing: List<Text> = ["Unfold", "Air it", "Rinse", "New cloth"]
  expect tab.texts(css(".finishing button")) == finishing
  for tool in tools {
    tab.tap(tool)
    expect finishing.all(label => is_in_view(tab, label, 390, 700))
    expect not tab.overflows_horizontally(css("html"))
    expect not tab.overflows_horizontally(css("footer"))
  }
}

test "on the smallest screens, every button and field can be scrolled into view" {
  set_time_limit(4m)
  (width, height) = each((568, 270), (320, 568))
  tab = begin_visit(width: width, height: height, has_touch: true)
  for tool in tools.reversed() {
    tab.tap(tool)
    wait(300ms)
    expect [tool[..], "Unfold", "Air it", "Rinse", "New cloth"].all(
      label => is_in_view(tab, label, width, height)
    )

    panel = if tool == "Plan" and width < height { ".plan" } else { ".choices" }
    (window, controls) = (tab.bounding_box(css(panel)), css("{panel} :is(button, input, select)"))
    expect tab.count(controls) >= 3 and not tab.overflows_horizontally(css(panel))
    expect is_in_view(tab, css(panel), width, height)
    for k in 0..tab.count(controls) {
      tab.scroll_by(css(panel), 0, tab.bounding_boxes(controls)[k].y - window.y)
      box = tab.bounding_boxes(controls)[k]
      expect window.y - 1 <= box.y and box.y + box.height <= window.y + window.height + 1
    }
  }
}

// ## The room and the ledger

// The whole room is always fitted into the picture, so its size gives the cloth's.
fn expect_room_and_ledger(tab: BrowserTab, width: Int, height: Int) {
  picture = tab.bounding_box(css("canvas"))
  camera = Layout(F32(picture.width / picture.height)).camera
  expect picture.width * 80 / F64(camera.size.x) >= 120
  for part in ["canvas", ".ledger", ".green", ".blue", ".rinsed"] {
    expect is_in_view(tab, css(part), width, height)
  }

  for part in ["html", ".tools", ".ledger"] { expect not tab.overflows_horizontally(css(part)) }
  (buttons, figures) = (tab.bounding_box(css(".tools")), tab.bounding_box(css(".ledger")))
  expect not (picture.overlaps(buttons) or picture.overlaps(figures) or figures.overlaps(buttons))
}

test "a small phone shows the room and the ledger with every tool, whichever way it's held" {
  set_time_limit(4m)
  tab = begin_visit(has_touch: true)
  wait(300ms)
  expect ledger(tab).2 > 1000
  for (width, height) in [
    (568, 270), (568, 320), (640, 280), (667, 331), (780, 280), (844, 340), (320, 568),
  ] {
    tab.resize(width, height)
    for tool in tools {
      tab.tap(tool)
      wait(70ms)
      expect_room_and_ledger(tab, width, height)
    }
  }
}

// Each figure has as many digits as it can, and a block keeps the green from turning.
fn open_with_the_longest_ledger(has_touch: Bool) -> BrowserTab {
  var piece = Piece(Weave { across: 1, seed: 1 })
  recipes.block(:disc, vec2(0.5, 0.5), vec2(0.3, 0)).rush(edit piece)
  (wet, most) = (supply_per_cell / 28, supply_per_cell * 2 / 5)
  var record = Record { ..Record.of(piece), vat: supply_per_cell - wet - 2 * most, rinse: most }
  (record.wet[0], record.blue[0]) = (wet, most)
  tab = begin_visit(has_touch: has_touch)
  tab.store_file("pieces", file_with([:on_board(record)]))
  reload(tab)
  expect ledger(tab) is (10_000.., 1000.., 10_000.., 10_000..)
  tab
}

test "windows of every size show the room and the ledger, even the longest that there can be" {
  set_time_limit(12m)
  tab = open_with_the_longest_ledger(each(false, true))
  for width in [320, 360, 421, 501, 568, 639, 640, 716, 761, 1001, 1241, 1481] {
    for height in [270, 450, 451, 568, 639, 800] {
      if width < 568 and height < 568 { continue }
      tab.resize(width, height)

      // Fold has the most buttons, and only Plan lays the page out differently.
      for tool in ["Fold", "Plan"] {
        tab.click(tool)
        expect_room_and_ledger(tab, width, height)
      }
    }
  }
}
