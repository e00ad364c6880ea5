// No notice covers any part of a question.
import test_tabs { BrowserTab, css }
import ./helpers { call_at, draw, is_inside_window, move_cursor, open_on_screen, store_work }

with test_tabs

const unsaved = "Your changes couldn't be saved on this device."

// This asks each question in turn, in a house that has some chalk, and says yes to the first.
// It asks by keyboard, since until then a notice may be over the tools.
fn ask_each_question(tab: BrowserTab, check: fn()) {
  tab.press_in("Hint", "enter")
  check()
  tab.click("Show a run")
  expect tab.count(css(".hint")) == 1
  tab.press_in("Wipe the wall", "enter")
  check()
  tab.click("Keep the drawing")
  tab.press_in("Cut", "enter")
  move_cursor(tab, 10, 0)
  tab.press_in(css("#board"), "enter")
  check()
  tab.click("Make the cut")
  tab.press_in("Plaster over and start again", "enter")
  check()
  tab.click("Keep the drawing")
}

fn expect_clear_of_each_question(tab: BrowserTab, notice: Str, width: Int, height: Int) {
  ask_each_question(tab, () => {
    expect not tab.bounding_box(notice).overlaps(tab.bounding_box(css("dialog")))
    expect is_inside_window(tab, notice, width, height)
  })
}

test "the notice about a failed save stays in view, and clear of each question" {
  set_time_limit(120s)
  (width, height) = each((390, 800), (844, 390), (1280, 760))
  tab = open_on_screen(2, width, height, :touch)
  tab.set_storage_full(true)
  draw(tab, 1, 2, "rrr")
  expect_clear_of_each_question(tab, css("#notices p", showing: unsaved), width, height)
  expect tab.is_visible(unsaved)
}

test "the message about unreadable work stays in view, and clear of each question" {
  set_time_limit(120s)
  (width, height) = each((360, 700), (844, 390))
  tab = open_on_screen(1000, width, height, :mouse)
  call_at(tab, 2)
  draw(tab, 1, 2, "rrr")
  expect_clear_of_each_question(tab, css("[data-kind=error]"), width, height)
}

test "however many notices there are, all of a question can be seen, on any screen" {
  set_time_limit(120s)
  (width, height) = each((320, 568), (390, 800), (568, 320), (667, 375), (1280, 760))
  is_full = each(false, true)
  tab = open_on_screen(2, width, height, :touch)

  // This brings a message that stays, and so does a failed save.
  store_work(tab, "spoiled")
  tab.set_storage_full(is_full)
  draw(tab, 1, 2, "r")

  // These run into a window, an end that has its pipe, and the fireplace.
  for (column, row, steps) in [(5, 2, "u"), (1, 2, "d"), (2, 4, "l")] {
    draw(tab, column, row, steps)
  }

  expect tab.count(css(".toast")) == 4 and tab.is_visible(unsaved) == is_full

  ask_each_question(tab, () => {
    question = tab.bounding_box(css("dialog"))
    notices = tab.bounding_boxes(css("#notices, #notices p, .toasts, .toast"))
    expect notices.all(notice => not notice.overlaps(question))
    expect is_inside_window(tab, css("dialog, dialog h2, .confirm-buttons button"), width, height)
  })
}
