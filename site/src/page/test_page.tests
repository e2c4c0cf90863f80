// Working the page in a browser, and reading its picture and its words, for other tests to use.
// Places are given in the room's units. The opened cloth runs from (8, 11) to (88, 91) in a wide
// window, and from (8, 33) to (88, 113) in a tall one.
import test_tabs { BrowserTab, TestColor, becomes_true, css, open_blank_tab, role, wait }
import ../test_numbers { expect_about }

// ## Visiting

// Returns before the first frame, while the vat is still warming.
pub fn begin_visit(width: Int = 780, height: Int = 372, has_touch: Bool = false) -> BrowserTab {
  tab = open_blank_tab()
  if has_touch { tab.add_touch_screen() }
  tab.add_gpu()
  tab.resize(width, height)
  tab.set_frame_rate(15)
  tab.set_gpu_drawing(false)
  tab.visit("/")
  tab
}

pub fn open_dye_house(width: Int = 780, height: Int = 372) -> BrowserTab {
  tab = begin_visit(width: width, height: height)
  wait(300ms)
  tab
}

pub fn open_with_white_cloth() -> BrowserTab {
  tab = open_dye_house()
  tab.click("New cloth")
  wait(1500ms)
  tab
}

pub fn reload(tab: BrowserTab) {
  tab.reload()
  expect becomes_true(5s, () => tab.is_visible("Indigo vat"))
}

// ## The picture

// Drawing is slow without a real GPU, so it's on only for this.
pub fn look(tab: BrowserTab) {
  tab.set_gpu_drawing(true)
  wait(70ms)
}

pub fn pass(tab: BrowserTab, time: Duration) {
  tab.set_gpu_drawing(false)
  wait(time)
}

// The room is 190 by 100 in a wide window and 96 by 168 in a tall one, and is fitted in the middle.
pub fn pixel_of(tab: BrowserTab, x: F64, y: F64) -> (F64, F64) {
  box = tab.bounding_box(css("canvas"))
  (width, height) = if box.width > box.height { (190.0, 100.0) } else { (96.0, 168.0) }
  scale = min(box.width / width, box.height / height)
  (box.width / 2 + (x - width / 2) * scale, box.height / 2 + (y - height / 2) * scale)
}

pub fn color(tab: BrowserTab, x: F64, y: F64) -> TestColor {
  (column, row) = pixel_of(tab, x, y)
  tab.color_at(css("canvas"), column, row)
}

pub type Stuff = white_cloth | blue | green | water | block | wall | wood

pub fn seen(tab: BrowserTab, x: F64, y: F64) -> Stuff {
  TestColor { r, g, b, .. } = color(tab, x, y)
  if b > r + 25 {
    return if g > b - 12 { :water } else { :blue }
  }

  if g > r + 4 and g > b + 20 { return :green }
  if b > 170 and r < b + 25 { return :white_cloth }
  if r < 165 { return :wood }
  if r > b + 90 { :block } else { :wall }
}

// ## The mouse and a finger

pub fn move_to(tab: BrowserTab, x: F64, y: F64) {
  (column, row) = pixel_of(tab, x, y)
  tab.point_at(css("canvas"), column, row)
}

pub fn press_at(tab: BrowserTab, x: F64, y: F64) {
  move_to(tab, x, y)
  tab.pointer_down()
}

pub fn finger_at(tab: BrowserTab, x: F64, y: F64) {
  (column, row) = pixel_of(tab, x, y)
  tab.finger_down(css("canvas"), column, row)
}

pub fn finger_to(tab: BrowserTab, x: F64, y: F64) {
  (column, row) = pixel_of(tab, x, y)
  tab.finger_move(css("canvas"), column, row)
}

// ## The keyboard

pub fn press_button(tab: BrowserTab, label: Str) {
  tab.focus(label)
  tab.press("enter")
}

// ## What the page says

pub fn status(tab: BrowserTab) -> Text { tab.texts(role(:status)).join("") }

pub fn bundle(tab: BrowserTab) -> Text { tab.texts(css(".bundle")).join("") }

pub fn trouble(tab: BrowserTab) -> List<Text> { tab.texts(css(".trouble")) }

pub fn listed(tab: BrowserTab) -> List<Text> { tab.texts(css(".plan .words")) }

// The milligrams that are taken, green, blue and rinsed. Every reading also checks the sum.
pub fn ledger(tab: BrowserTab) -> (Int, Int, Int, Int) {
  text = tab.texts(css(".ledger")).join("").replace(",", "")
  words = text.split(' ').list()
  [taken, green, blue, rinsed] = words.filter_map(word => word.to_int()) else panic("no ledger")
  expect text == "{taken} mg from the vat = {green} green + {blue} blue + {rinsed} rinsed"
  expect taken == green + blue + rinsed
  (taken, green, blue, rinsed)
}

pub fn expect_ledger(tab: BrowserTab, taken: Int, blue: Int, rinsed: Int) {
  read = ledger(tab)
  expect read.1 == 0
  expect_about(read.0, taken)
  expect_about(read.2, blue)
  expect_about(read.3, rinsed)
}

pub fn is_in_view(tab: BrowserTab, target: Str, width: Int, height: Int) -> Bool {
  box = tab.bounding_box(target)
  tab.is_visible(target)
    and 0 <= box.x < box.x + box.width <= F64(width)
    and 0 <= box.y < box.y + box.height <= F64(height)
}

// The plan of Squares, Clamp the middle, Dip it all, Unfold, an airing and Rinse.
pub const sixteen_discs: List<Text> = [
  "1. Fold over a flap of 20.0 cm, leaving 2 layers.",
  "2. Fold under a flap of 20.0 cm, leaving 3 layers.",
  "3. Fold over a flap of 20.0 cm, leaving 4 layers.",
  "4. Fold under a flap of 20.0 cm, leaving 8 layers.",
  "5. Fold over a flap of 20.0 cm, leaving 12 layers.",
  "6. Fold under a flap of 20.0 cm, leaving 16 layers.",
  "7. Clamp a disc that fits a circle 15.0 cm wide.",
  "8. Dip all of it for 5.6 s.",
  "9. Open 6 folds.",
  "10. Air it for 4.5 s.",
  "11. Rinse all of it for 3.2 s. It began with 0 mg green.",
]
