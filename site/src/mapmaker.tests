// Steps that the page tests share. AutoNamed are in the sheet's units.
import json
import test_tabs {
  BrowserTab, TestColor, TestFile, becomes_true, css, open_blank_tab, open_tab, wait,
}
import ./sketch { Sketch }

pub fn board() -> Text { css("#board") }

// With nothing saved, this shows the example.
pub fn open_page() -> BrowserTab {
  tab = open_tab("/")
  settle(tab)
  tab
}

// The page saves to :unsent, but a test can't reach that before the page has loaded.
pub fn open_with(sketch: Sketch) -> BrowserTab {
  tab = open_blank_tab()
  tab.store(:local, "sketch", json.encode(sketch))
  tab.visit("/")
  settle(tab)
  tab
}

// Waits for the map to catch up with the pen.
pub fn settle(tab: BrowserTab) {
  expect becomes_true(5s, () => tab.attribute(board(), "aria-busy") != "true")
}

pub fn saved(tab: BrowserTab) -> Sketch {
  text =
    tab.stored(:unsent, "sketch") else tab.stored(:local, "sketch") else panic("nothing is saved")
  json.decode<Sketch>(text)
}

pub fn scale(tab: BrowserTab) -> F64 { tab.bounding_box(board()).width / 960.0 }

pub fn point_at(tab: BrowserTab, x: F64, y: F64) {
  tab.point_at(board(), x * scale(tab), y * scale(tab))
}

// Leaves the pointer down at the last point.
pub fn begin_drawing(tab: BrowserTab, points: [(F64, F64)]) {
  for at, (x, y) in points {
    point_at(tab, x, y)
    if at == 0 { tab.pointer_down() }
  }
}

pub fn draw(tab: BrowserTab, points: [(F64, F64)]) {
  begin_drawing(tab, points)
  tab.pointer_up()
  settle(tab)
}

pub fn color_at(tab: BrowserTab, x: F64, y: F64, canvas: Str = "#map") -> TestColor {
  tab.color_at(css(canvas), x * scale(tab), y * scale(tab))
}

// Whether there's sea or a lake here. A river's ink is blue too, but darker.
pub fn looks_wet(tab: BrowserTab, x: F64, y: F64) -> Bool {
  color = color_at(tab, x, y)
  color.b > color.r and color.b > 190
}

pub fn save_picture(tab: BrowserTab) -> TestFile {
  earlier = tab.downloads().size
  tab.click("Save")
  tab.click("A picture (PNG)")

  // The browser encodes it in real time, which a wait on the test's clock doesn't cover.
  while tab.downloads().size == earlier { wait(20ms) }
  tab.downloads()[earlier]
}

pub fn save_sketch(tab: BrowserTab) {
  tab.click("Save")
  tab.click("The sketch, to open later")
}

pub fn new_map(tab: BrowserTab, choice: Str) {
  tab.click("New map")
  tab.click(choice)
}

pub fn open_file(tab: BrowserTab, contents: Sketch) {
  open_bytes(tab, "isle.json", json.encode(contents))
}

pub fn open_bytes(tab: BrowserTab, file_name: Str, contents: [u8]) {
  tab.add_file(file_name, "application/json", contents)
  tab.type(css("input[type=file]"), file_name)
}

// Whether the page is asking before it replaces the map.
pub fn is_asking(tab: BrowserTab) -> Bool { tab.is_visible(css("dialog.question")) }

// That question is one dialog, and the name's box is the other.
pub fn has_dialog(tab: BrowserTab) -> Bool { tab.is_visible(css("dialog")) }

pub fn spelling() -> Text { css("#spelling") }

pub fn press_with_name(tab: BrowserTab, x: F64, y: F64) {
  tab.click("Name")
  draw(tab, [(x, y)])
}

pub fn give_name(tab: BrowserTab, kind: Str, text: Str, x: F64, y: F64) {
  press_with_name(tab, x, y)
  tab.click(css(".naming button", text: kind))
  tab.type(spelling(), text)
  tab.press("enter")
}

pub fn listed(tab: BrowserTab) -> List<Text> { tab.texts(css(".my-names li")) }

// The number in one of the panel's figures, such as "#highest".
pub fn figure(tab: BrowserTab, selector: Str) -> Int {
  tab.texts(css(selector))[0].cut(' ').0.replace(",", "").to_int() else panic("not a number")
}

// A tab that's frozen, or in the back/forward cache, isn't told of another's save.
pub fn save_unheard(tab: BrowserTab, theirs: Sketch) {
  tab.store(:unsent, "sketch", json.encode(theirs), is_heard: false)
}
