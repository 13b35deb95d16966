// Nothing that's done to the line moves the map or its buttons from under the pointer.
import random
import test_tabs { BoundingBox, BrowserTab, css, wait }
import ./helpers {
  FakeSpeaker, desktop, has_tick, key_for, lane_count, last_tale_stories, open_last_tale, open_page,
  prompt, rumor, steer, tally,
}
import ./prompts { spot_name }
import ./speaker { Speaker }
import ./tales
import ./wording { sentence }

with test_tabs, Speaker = FakeSpeaker {}

fn scroll_down(tab: BrowserTab, pixels: F64) {
  tab.scroll_by(css(".map"), 0.0, pixels)
  wait(1s)
}

fn scroll_to_bottom(tab: BrowserTab) { scroll_down(tab, 10_000.0) }

// The line is one lane short of a win, and its strip has two rows.
fn nearly_win_tale_7(width: Int, height: Int) -> BrowserTab {
  tab = open_page("/?village=tale-7", window: (width, height))
  steer(tab, "eeeenwwnwwneeese")
  tab
}

// Clicks this far to the right of a button's middle, and then again wherever that leaves the mouse.
fn click_in_place(tab: BrowserTab, button: Str, times: Int, offset: F64 = 0.0) {
  box = tab.bounding_box(button)
  tab.point_at(button, box.width / 2.0 + offset, box.height / 2.0)
  for _ in 0..times {
    tab.pointer_down()
    tab.pointer_up()
  }
}

// A hand slips on the screen, so the slip is measured from wherever the button has got to.
fn press_and_slip(tab: BrowserTab, corner: Str, is_finger: Bool) {
  box = tab.bounding_box(corner)
  (x, y) = (box.width / 2.0, box.height / 2.0)
  if is_finger {
    tab.finger_down(corner, x, y)
    tab.finger_move(corner, x + 2.0, y + box.y - tab.bounding_box(corner).y)
    tab.finger_up()
  } else {
    tab.point_at(corner, x, y)
    tab.pointer_down()
    tab.point_at(corner, x + 1.0, y + box.y - tab.bounding_box(corner).y)
    tab.pointer_up()
  }
}

test "on a scrolled page, a click or a tap that slips backs up to its corner, and can be redone" {
  set_time_limit(120s)
  (corner, lanes, story) = each(
    ("the Hermit", 2, "One mayor kissed two hogs behind the barn"),
    ("the well", 0, "One mayor missed two hogs behind the barn"),
  )
  is_finger = each(false, true)
  tab = if is_finger { nearly_win_tale_7(1180, 820) } else { nearly_win_tale_7(1400, 900) }

  // This goes as far down as leaves the map's last row in view.
  scroll_down(tab, tab.bounding_box(corner).y - 10.0)
  map = tab.bounding_box(css(".map"))
  expect map.y < -300.0
  press_and_slip(tab, corner, is_finger)
  expect lane_count(tab) == lanes and tab.bounding_box(css(".map")) == map
  expect rumor(tab) == story
  tab.click("Redo")
  expect lane_count(tab) == 16
  tab.press("up")
  expect prompt(tab).starts_with("Scoop!")
}

test "on a scrolled page, five clicks on Undo rub out five lanes" {
  tab = nearly_win_tale_7(1400, 900)
  scroll_to_bottom(tab)
  (map, undo) = (tab.bounding_box(css(".map")), tab.bounding_box("Undo"))
  click_in_place(tab, "Undo", 5)
  expect lane_count(tab) == 11
  expect tab.bounding_box(css(".map")) == map and tab.bounding_box("Undo") == undo
  tab.click("Redo")
  expect lane_count(tab) == 16
}

// This includes any blank paper, which no element's box does. It leaves the page at its bottom.
fn page_height(tab: BrowserTab, window_height: F64) -> F64 {
  scroll_to_bottom(tab)
  window_height - tab.bounding_box(css("html")).y
}

fn scroll_to_top(tab: BrowserTab) { scroll_down(tab, -10_000.0) }

test "a scrolled page stays as tall when the strip shrinks, until a move is made further up" {
  set_time_limit(120s)
  tab = open_page("/?village=tale-7", window: desktop)
  first_height = page_height(tab, 900.0)
  scroll_to_top(tab)
  steer(tab, "eeeenwwnwwneeese")
  full_height = page_height(tab, 900.0)
  expect full_height > first_height
  tab.press("r")
  expect lane_count(tab) == 0 and page_height(tab, 900.0) == full_height
  scroll_to_top(tab)
  for key in ["right", "backspace"] { tab.press(key) }
  expect page_height(tab, 900.0) == first_height
}

test "after a win, four clicks on Undo rub out four lanes" {
  set_time_limit(120s)
  (width, height) = each((1400, 900), (1366, 768), (820, 1100))
  tab = open_page("/?village=tale-3", window: (width, height))
  steer(tab, "sseenwneess")
  wait(1s)
  tab.click("Close")
  click_in_place(tab, "Undo", 4, offset: each(20.0, 0.0))
  expect lane_count(tab) == 7
  tab.click("Redo")
  expect lane_count(tab) == 11 and prompt(tab).starts_with("Scoop!")
}

// Where everything that has to keep still is on the screen.
fn places(tab: BrowserTab) -> List<BoundingBox> {
  [css(".map"), "Undo", "Redo", "Start over"].map(target => tab.bounding_box(target))
}

// In the last tale, this is refused, wins, is rubbed out and redone, gets a hint, and is
// misprinted.
const tour = "w n n e e e s s w n w s s e e e n backspace y r y r e e h e e r"

// These are on each side of each width where the layout changes, and in between.
const windows = [
  (320, 640), (390, 800), (600, 900), (601, 900), (820, 1100), (1099, 700), (1100, 650),
  (1400, 900), (1920, 950),
]

test "in any window, however it's scrolled, no move shifts anything under the pointer" {
  set_time_limit(240s)
  (width, height) = windows[each(0..windows.size)]
  tab = open_page("/?village=tale-10", window: (width, height))
  var luck = random.new(width)
  for move in tour.words() {
    scroll_to_bottom(tab)
    if luck.chance(0.5) { scroll_down(tab, -F64(luck.below(1500))) }
    before = places(tab)
    tab.press(key_for(move, is_upright: width <= 600))
    wait(1s)
    expect places(tab) == before
    if tab.count(css("dialog")) > 0 {
      tab.click("Close")
      expect places(tab) == before
    }
  }

  expect has_tick(tab) and tally(tab) == "2 of 189"
}

fn places_by_width(tab: BrowserTab, widths: [Int]) -> List<List<BoundingBox>> {
  var found = List<List<BoundingBox>>()
  for width in widths {
    tab.resize(width, 900)
    found.push(places(tab))

    // However long the prompt is, it lies clear between the map and the buttons.
    words = tab.bounding_box(css(".prompt"))
    expect not found[found.size - 1].any(box => box.overlaps(words))
  }

  tab.resize(1400, 900)
  found
}

test "at any width, a title's tick doesn't shift anything under the pointer" {
  set_time_limit(120s)

  // The steps are narrower than a tick, so one of them leaves it no room beside the title.
  widths = List.filled_by(11, i => 240 + 15 * i)
  tab = open_page(
    "/?village=tale-3&dare=six-frogs-carried-three-mayors-by-the-pond",
    window: desktop,
  )
  before = places_by_width(tab, widths)
  steer(tab, "eeswsee")
  tab.press("r")
  expect has_tick(tab) and places_by_width(tab, widths) == before
}

test "at any width, a long prompt or a longer count doesn't shift anything under the pointer" {
  set_time_limit(120s)
  widths = [280, 320, 360, 390, 430, 500, 601, 700, 820, 1100, 1250, 1400]
  tab = open_last_tale(9)
  before = places_by_width(tab, widths)
  longest = last_tale_stories.keys().max_by(story => sentence(story).size) else panic("no story")
  for spot in last_tale_stories[longest][1..] {
    tab.press_in(spot_name(tales.all[9].puzzle().village(), spot), "enter")
  }

  expect prompt(tab).starts_with("Misprint!") and tally(tab) == "10 of 189"
  expect places_by_width(tab, widths) == before
}
