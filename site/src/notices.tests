// No notice covers any part of a question.
import test_tabs { BrowserTab, css }
import ./helpers { aim_saw, draw, open_on_screen }

with test_tabs

const unsaved = "Your changes couldn't be saved on this device."

fn is_in_window(tab: BrowserTab, target: Str, width: Int, height: Int) -> Bool {
  tab.bounding_boxes(target).all(box => {
    0.0 <= box.x <= F64(width) - box.width and 0.0 <= box.y <= F64(height) - box.height
  })
}

// This asks each question in turn, in a house that has some chalk, and says yes to the first.
fn ask_each_question(tab: BrowserTab, check: fn()) {
  tab.click("Hint")
  check()
  tab.click("Show a run")
  expect tab.count(css(".hint")) == 1
  tab.click("Wipe the wall")
  check()
  tab.click("Keep the drawing")
  aim_saw(tab, 10, 0)
  check()
  tab.click("Make the cut")
  tab.click("Plaster over and start again")
  check()
  tab.click("Keep the drawing")
}

test "the notice about a failed save stays in view, and clear of each question" {
  set_time_limit(120s)
  (width, height) = each((390, 800), (844, 390), (1280, 760))
  tab = open_on_screen(2, width, height)
  tab.set_storage_full(true)
  draw(tab, 1, 2, "rrr")

  ask_each_question(tab, () => {
    notice = css("#notices p", showing: unsaved)
    expect not tab.bounding_box(notice).overlaps(tab.bounding_box(css("dialog")))
    expect is_in_window(tab, notice, width, height)
  })

  expect tab.is_visible(unsaved)
}
