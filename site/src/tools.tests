import test_tabs { css, open_tab }
import ./helpers { FakeSpeaker, steer }
import ./speaker { Speaker }

with test_tabs, Speaker = FakeSpeaker {}

test "How to play explains Redo, and gives its key" {
  tab = open_tab("/")
  tab.click("How to play")
  expect tab.is_visible("Redo puts back all that you've rubbed out since you last drew a lane.")
  expect tab.has_text(css("dialog dl"), "Redo the whole line")
  expect tab.texts(css("dialog kbd")).has("Y")
}

test "How to play explains back issues and dares, and opens at its top on a phone" {
  tab = open_tab("/")
  tab.resize(320, 640)
  tab.click("How to play")
  expect tab.has_text(css("dialog li"), "is kept in Back issues, even a misprint")
  expect tab.has_text(css("dialog li"), "“Dare a friend” copies a link")
  expect not tab.overflows_horizontally(css("dialog"))
  expect tab.bounding_box(css("dialog h2")).y >= tab.bounding_box(css("dialog")).y
}

test "the tools fit a phone that's 320 pixels wide, with Redo beside Undo" {
  tab = open_tab("/")
  steer(tab, each("n", "nessene"))
  tab.resize(320, 640)
  expect not tab.overflows_horizontally(css("html"))
  buttons = tab.bounding_boxes(css(".tools button"))
  expect buttons.size == 7 and buttons.all(box => box.x >= 0.0 and box.x + box.width <= 320.0)
  expect tab.texts(css(".tools button"))[..2] == ["Undo", "Redo"] and buttons[0].y == buttons[1].y
}
