import test_tabs { BrowserTab, css, open_blank_tab, open_tab, wait }
import ./rules/echoes { Trace }
import ./rules/grid { Spot }
import ./rules/layout { pipes_along }
import ./state/speaker { Speaker }
import ./views/geometry { path_of }

// With this in place of Web Audio, a test that knocks can stay in the quicker, simulated browser.
pub data SilentSpeaker {}

pub SilentSpeaker is Speaker {
  fn play(self, _trace: Trace) {}
  fn stop(self) {}
}

// These are spelled here and not imported, so a test fails if the page's keys change.
pub const work_key = "knock-on-the-pipes.work"
pub const earlier_work_key = "knock-on-the-pipes"

pub fn saved_work(tab: BrowserTab) -> Text? { tab.stored(:unsent, work_key) }

// The page hears this as another tab's save.
pub fn store_work(tab: BrowserTab, work: Str) { tab.store(:unsent, work_key, work) }

pub fn reload_with(tab: BrowserTab, work: Str) {
  store_work(tab, work)
  tab.reload()
}

pub fn open_house(number: Int) -> BrowserTab { reopen_at(open_tab("/"), number) }

pub type Pointer = mouse | touch

pub fn open_on_screen(number: Int, width: Int, height: Int, pointer: Pointer) -> BrowserTab {
  tab = open_blank_tab()
  if pointer == :touch { tab.add_touch_screen() }
  tab.resize(width, height)
  tab.visit("/")
  reopen_at(tab, number)
}

fn reopen_at(tab: BrowserTab, number: Int) -> BrowserTab {
  reload_with(tab, "\{\"last_visited\": {number}}")
  tab.set_frame_rate(10)
  tab
}

// Whether all that the target matches is wholly in the window, as the page is scrolled now.
pub fn is_inside_window(tab: BrowserTab, target: Str, width: Int, height: Int) -> Bool {
  boxes = tab.bounding_boxes(target)
  not boxes.is_empty() and boxes.all(box => {
    0.0 <= box.x <= F64(width) - box.width and 0.0 <= box.y <= F64(height) - box.height
  })
}

// Whether the part can be seen whole without scrolling. It's measured from the top of the page, so
// it makes no difference if a click has scrolled that.
pub fn is_on_first_screen(tab: BrowserTab, part: Str, height: Int) -> Bool {
  box = tab.bounding_box(css(part))
  box.y + box.height - tab.bounding_box(css(".page")).y <= F64(height)
}

// Reads a line of the trace back, as each spike's beat and its height in the picture.
pub fn spikes(tab: BrowserTab, line: Str) -> List<(Int, Int)> {
  path = tab.attribute(css("#trace .{line}"), "d") else panic("the line has no path")
  path.split('C').list()[1..].map(curve => {
    numbers = curve.words().list().filter_map(word => word.to_int())
    ((numbers[4] - 26) / 13, 100 - numbers[5])
  })
}

// The tests work this out for themselves, so that it checks views/geometry.stet.
fn place_in_picture(column: F64, row: F64) -> (F64, F64) {
  (60.0 + 60.0 * column, 120.0 + 60.0 * row)
}

pub fn point_at(tab: BrowserTab, column: F64, row: F64) {
  (x, y) = place_in_picture(column, row)
  tab.point_at(css("#board"), x, y)
}

pub fn put_finger(tab: BrowserTab, column: F64, row: F64, finger: Int = 1) {
  (x, y) = place_in_picture(column, row)
  tab.finger_down(css("#board"), x, y, finger: finger)
}

pub fn slide_finger(tab: BrowserTab, column: F64, row: F64, finger: Int = 1) {
  (x, y) = place_in_picture(column, row)
  tab.finger_move(css("#board"), x, y, finger: finger)
}

// Presses the pointer at the first of these places, and lets go at the last.
pub fn drag(tab: BrowserTab, places: [(F64, F64)]) {
  for i, place in places {
    point_at(tab, place.0, place.1)
    if i == 0 { tab.pointer_down() }
  }

  tab.pointer_up()
}

pub fn move_cursor(tab: BrowserTab, column: Int, row: Int) {
  for (key, times) in [("left", 10), ("up", 5), ("right", column), ("down", row)] {
    for _ in 0..times { tab.press_in(css("#board"), key) }
  }
}

// Draws by keyboard, along steps such as "rrd", which means right, right and down.
pub fn draw(tab: BrowserTab, column: Int, row: Int, steps: Str) {
  move_cursor(tab, column, row)
  for letter in steps.bytes {
    key = ["up", "right", "down", "left"].first_where(it => it[0] == letter)
      else panic("not a heading")
    tab.press_in(css("#board"), "shift+{key}")
  }
}

pub fn chalked_lengths(tab: BrowserTab) -> List<Text> { tab.texts(css(".length")) }

// Reads the result on each line of the notebook.
pub fn results(tab: BrowserTab) -> List<Text> { tab.texts(css(".entry .result")) }

pub fn tool_in_hand(tab: BrowserTab) -> Text {
  tab.texts(css(".toolbar [aria-pressed=true]")).join(" and ")
}

// Whether the hints show just these runs, each of which is given as its spots.
pub fn shows_hints(tab: BrowserTab, runs: [List<Spot>]) -> Bool {
  tab.count(css(".hint")) == runs.size
    and runs.all(spots => tab.count(css(".hint[d='{path_of(pipes_along(spots))}']")) == 1)
}

// The first of them has to be the try's first, which asks.
pub fn take_hints(tab: BrowserTab, count: Int) {
  for taken in 0..count {
    tab.click("Hint")
    if taken == 0 { tab.click("Show a run") }
  }
}

pub fn hear(tab: BrowserTab, button: Str) {
  tab.click(button)
  wait(5s)
}

// This is for a house with four ends and two valves. Each knock but the last is cut short.
pub fn strike_every_knock(tab: BrowserTab) {
  for key in "a b c d 1 a b c 2 a b d 1 a b c".words() { tab.press(key) }
}

pub fn aim_saw(tab: BrowserTab, column: Int, row: Int) {
  tab.click("Cut")
  move_cursor(tab, column, row)
  tab.press_in(css("#board"), "enter")
}

pub fn cut(tab: BrowserTab, column: Int, row: Int) {
  aim_saw(tab, column, row)
  tab.click("Make the cut")
}

pub const practice_note = "This try is practice: finding the cap earns one star and no more."

pub fn start_again(tab: BrowserTab) {
  tab.click("Plaster over and start again")
  tab.click("Plaster over")
}

// Reads what the doors of this block say.
pub fn doors(tab: BrowserTab) -> List<Text> {
  tab.click("Houses")
  results = tab.texts(css(".door small"))
  tab.click("Close")
  results
}

pub fn call_at(tab: BrowserTab, number: Int) {
  tab.click("Houses")
  tab.click(css(".door b", text: "{number}"))
}
