import test_tabs { css, open_tab, wait }
import ./helpers { FakeSpeaker, line, prompt, rumor, steer, tune_lengths }
import ./speaker { Speaker }

with test_tabs, Speaker = FakeSpeaker {}

fn fanfare_count() -> Int { tune_lengths().count(notes => notes == 5) }

test "one Redo puts back what Undo, a tap and Start over took off" {
  tab = open_tab("/")
  steer(tab, "ness")
  four_lanes = line(tab)
  expect tab.is_disabled("Redo")
  tab.press("backspace")
  tab.click("the Baker")
  tab.press("r")
  tab.click("Redo")
  expect line(tab) == four_lanes and tab.is_disabled("Redo")
  expect rumor(tab) == "Four hares carried two vicars at the market"
  tab.press("backspace")
  expect rumor(tab) == "Two vicars carried four hares at the market"
}

test "Redo outlasts a refused move and a hint, but not a new lane" {
  tab = open_tab("/")
  steer(tab, "ness")
  four_lanes = line(tab)
  for key in ["r", "left", "h"] { tab.press(key) }
  expect tab.count(css(".hint-lane")) == 1
  tab.press("y")
  expect line(tab) == four_lanes and tab.count(css(".hint-lane")) == 0
  for key in ["r", "down"] { tab.press(key) }
  one_lane = line(tab)
  tab.press("y")
  expect line(tab) == one_lane and rumor(tab) == "One vicar carried two hares at the market"
}

test "Y clears a hint or a complaint, but only if there's something to redo" {
  (key, words) = each(("left", "No lane runs that way."), ("h", "Psst!"))
  tab = open_tab("/")
  for pressed in ["up", key, "y"] { tab.press(pressed) }
  expect prompt(tab).starts_with(words)
  for pressed in ["r", key] { tab.press(pressed) }
  expect prompt(tab).starts_with(words)
  tab.press("y")
  expect prompt(tab) == "The headline's red words are still missing from the rumor."
}

test "a winning line is put back quietly, even after another village and a reload" {
  tab = open_tab("/")
  steer(tab, "nessene")
  wait(1s)
  tab.click("Close")
  tab.press("r")
  tab.click("No. 2: Don't Tell the Widow")
  expect tab.is_disabled("Redo")
  tab.click("No. 1: Pass It On (won)")
  tab.reload()
  tab.press("y")
  wait(2s)
  expect prompt(tab).starts_with("Scoop!")
  expect fanfare_count() == 1 and tab.count(css("dialog")) == 0
  tab.click("Read all about it")
  expect tab.texts(css("dialog .speaker b"))
    == ["The dull fact", "1. The Baker", "2. The Widow", "3. The Twins"]
}

test "a win isn't celebrated when it's redone, but is when its last lane is drawn again" {
  tab = open_tab("/")
  steer(tab, "nessene")
  for key in ["r", "y"] { tab.press(key) }
  wait(2s)
  expect prompt(tab).starts_with("Scoop!")
  expect fanfare_count() == 1 and tab.count(css("dialog")) == 0
  steer(tab, "we")
  wait(1s)
  expect fanfare_count() == 2 and tab.count(css("dialog")) == 1
}

test "How to play explains Redo, and gives its key" {
  tab = open_tab("/")
  tab.click("How to play")
  expect tab.is_visible("Redo puts back all that you've rubbed out since you last drew a lane.")
  expect tab.has_text(css("dialog dl"), "Redo the whole line")
  expect tab.texts(css("dialog kbd")).has("Y")
}

test "How to play explains back issues and dares, and opens at its top on a phone" {
  tab = open_tab("/")
  tab.resize(320, 640)
  tab.click("How to play")
  expect tab.has_text(css("dialog li"), "is kept in Back issues, even a misprint")
  expect tab.has_text(css("dialog li"), "“Dare a friend” copies a link")
  expect not tab.overflows_horizontally(css("dialog"))
  expect tab.bounding_box(css("dialog h2")).y >= tab.bounding_box(css("dialog")).y
}

test "the tools fit a phone that's 320 pixels wide, with Redo beside Undo" {
  tab = open_tab("/")
  steer(tab, each("n", "nessene"))
  tab.resize(320, 640)
  expect not tab.overflows_horizontally(css("html"))
  buttons = tab.bounding_boxes(css(".tools button"))
  expect buttons.size == 7 and buttons.all(box => box.x >= 0.0 and box.x + box.width <= 320.0)
  expect tab.texts(css(".tools button"))[..2] == ["Undo", "Redo"] and buttons[0].y == buttons[1].y
}
