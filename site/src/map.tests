import test_tabs { BrowserTab, css, open_tab, role, wait }
import ./helpers { FakeSpeaker, Key, corners_of, desktop, line, open_page, prompt, rumor, tally }
import ./speaker { Speaker }

with test_tabs

const first_chart = Chart { columns: 4, rows: 3, is_upright: false }

fn at(column: Int, row: Int) -> Point { first_chart.point(Spot { column, row }) }

// Where a corner is drawn, in pixels from the top left of the map.
fn on_screen(tab: BrowserTab, column: Int, row: Int) -> Point {
  scale = tab.bounding_box(css(".map")).width / first_chart.width()
  Point { x: at(column, row).x * scale, y: at(column, row).y * scale }
}

fn move_to(tab: BrowserTab, corners: [(Int, Int)]) {
  for (column, row) in corners {
    point = on_screen(tab, column, row)
    tab.point_at(css(".map"), point.x, point.y)
  }
}

fn start_drag() -> BrowserTab {
  tab = open_tab("/")
  move_to(tab, [(0, 1)])
  tab.pointer_down()
  tab
}

test "a quick drag draws every lane that it passes, and stays drawn when it's let go" {
  tab = start_drag()
  move_to(tab, [(0, 0), (1, 0), (1, 2)])
  tab.pointer_up()
  move_to(tab, [(2, 2)])
  expect line(tab) == "A2 A1 B1 B2 B3"
  expect rumor(tab) == "Four hares carried two vicars at the market"
}

test "a drag can't cross its own line, but can retrace it" {
  tab = start_drag()
  move_to(tab, [(2, 1), (2, 0), (1, 0), (1, 2)])
  expect line(tab) == "A2 B2 C2 C1 B1"
  expect prompt(tab) == "A rumor can't cross its own path."
  move_to(tab, [(1, 0), (2, 0), (1, 0), (2, 0)])
  expect line(tab) == "A2 B2 C2 C1"
  expect rumor(tab) == "One vicar carried two geese at the market"
}

test "a drag that's let go outside the map is over" {
  tab = start_drag()
  move_to(tab, [(0, 0)])
  tab.point_at(css(".map"), -80.0, on_screen(tab, 0, 0).y)
  expect tab.count(css(".leash")) == 1
  tab.pointer_up()
  move_to(tab, [(0, 0), (1, 0)])
  expect line(tab) == "A2 A1" and tab.count(css(".leash")) == 0
}

test "the right mouse button draws nothing" {
  tab = open_page("/", window: desktop)
  tab.right_click("the Baker")
  expect line(tab) == "A2"
}

test "a drag is over when the window loses the focus, though the button is still down" {
  tab = open_page("/", window: desktop)
  move_to(tab, [(0, 1)])
  tab.pointer_down()
  move_to(tab, [(0, 0)])

  // Hiding its tab is how a test takes the focus from the window.
  tab.hide()
  tab.show()
  move_to(tab, [(1, 0)])
  expect line(tab) == "A2 A1"
}

test "a finger draws, and a second finger is ignored" {
  tab = open_tab("/")
  (well, corner) = (on_screen(tab, 0, 1), on_screen(tab, 1, 1))
  (widow, twins) = (on_screen(tab, 1, 2), on_screen(tab, 2, 1))
  tab.finger_down(css(".map"), well.x, well.y)
  tab.finger_move(css(".map"), corner.x, corner.y)
  tab.finger_down(css(".map"), widow.x, widow.y, finger: 2)
  tab.finger_up(finger: 2)
  tab.finger_move(css(".map"), twins.x, twins.y)
  tab.finger_up()
  expect line(tab) == "A2 B2 C2"
}

test "the keys walk, undo and start over" {
  tab = open_tab("/")
  tab.press("left")
  expect tab.texts(css(".prompt.refused")) == ["No lane runs that way."]
  for key in ["up", "right", "right", "left", "down", "down"] { tab.press(key) }
  expect line(tab) == "A2 A1 B1 B2 B3"
  tab.press("backspace")
  expect line(tab) == "A2 A1 B1 B2"
  tab.press("r")
  tab.press_in("corner B2", "enter")
  expect line(tab) == "A2 B2"
}

test "a hint is drawn where its words say, and is still there when the player has gone back" {
  tab = open_tab("/?village=tale-2")
  tab.click("Hint")
  expect prompt(tab) == "Psst! Follow the blue dots to corner A2."
  for key in ["down", "right", "h"] { tab.press(key) }
  expect prompt(tab)
    == "Psst! This line can't win. Go back to corner A2, and follow the blue dots to the Baker."
  lane = tab.attribute(css(".hint-lane"), "d") else panic("no hint is drawn")
  expect lane.starts_with("M{at(0, 1).pair()}") and lane.ends_with(at(0, 2).pair())
  expect line(tab) == "A1 A2 B2" and tab.texts(css(".map .label")) == ["A2"]
  tab.press("left")
  expect prompt(tab) == "Psst! Follow the blue dots to the Baker."
  expect tab.attribute(css(".hint-lane"), "d") == lane
  tab.press("down")
  expect tab.count(css(".hint-lane")) == 0
}

type Keys = List<Key> where it.size <= 5

fn hinted_lane(tab: BrowserTab) -> Text? {
  if tab.count(css(".hint-lane")) == 0 { return none }
  corners_of(try tab.attribute(css(".hint-lane"), "d")).join(" ")
}

test "a hint stays until the player draws more, or goes back past it" (before: Keys, after: Keys)
    with Speaker = FakeSpeaker {} {
  // This start can't win, so that most hints say to go back.
  tab = open_tab("/?village=tale-2")
  for key in ["down", "right"] { tab.press(key) }
  for key in before { tab.press(key.name) }
  tab.press("h")
  lane = hinted_lane(tab) else return

  var is_wanted = true
  for key in after {
    old_line = line(tab)
    tab.press(key.name)
    new_line = line(tab)
    if new_line.size > old_line.size or not new_line.contains(lane[..2]) { is_wanted = false }
    expect hinted_lane(tab) == (if is_wanted { lane } else { none })
  }
}

test "a winning drag may overshoot, and is celebrated only when it's let go" {
  tab = start_drag()
  move_to(tab, [(0, 0), (1, 0), (1, 2), (2, 2), (2, 1), (3, 1), (3, 0)])
  wait(1s)
  expect prompt(tab).starts_with("Scoop!") and tab.count(css("dialog")) == 0
  tab.pointer_up()
  wait(1s)
  expect tab.count(css("dialog")) == 1
}

test "a drag that brushes the last door and goes back hasn't won until it's redone" {
  tab = start_drag()
  move_to(tab, [(0, 0), (1, 0), (1, 2), (2, 2), (2, 1), (3, 1), (2, 1), (2, 2)])
  tab.pointer_up()
  expect line(tab) == "A2 A1 B1 B2 B3 C3" and tab.count(css(".won")) == 0
  expect tally(tab) == "0 of 7"
  tab.click("Redo")
  wait(1s)
  expect line(tab) == "A2 A1 B1 B2 B3 C3 C2 D2" and tab.count(css("dialog")) == 0
  expect tab.texts(css(".won")) == ["1", "No. 1: Pass It On"]
  expect tally(tab) == "1 of 7"
}

test "a drag files a story only if it's let go at the Gazette" {
  tab = start_drag()
  move_to(tab, [(3, 1)])
  wait(1s)
  expect tab.texts(css(".journey .stamp")) == ["Misprint"] and tally(tab) == "0 of 7"
  move_to(tab, [(2, 1)])
  tab.pointer_up()
  expect tally(tab) == "0 of 7"
  tab.pointer_down()
  move_to(tab, [(3, 1)])
  tab.pointer_up()
  expect tally(tab) == "1 of 7"
}

test "a lane that's dragged again leaves nothing to redo" {
  tab = start_drag()
  move_to(tab, [(0, 0), (2, 0), (0, 0)])
  expect tab.is_enabled("Redo")
  move_to(tab, [(1, 0)])
  expect line(tab) == "A2 A1 B1" and tab.is_disabled("Redo")
}

test "a winner who overshoots by a key, or onto their own line, isn't told to try another way" {
  tab = start_drag()
  move_to(tab, [(0, 0), (1, 0), (1, 2), (2, 2), (2, 0), (3, 0), (3, 1)])
  if each(true, false) { move_to(tab, [(2, 1)]) } else { tab.press("down") }
  expect prompt(tab) == "Scoop! The Gazette printed your headline, word for word."
  expect tab.count(css(".prompt.refused")) == 0
}

// The second tale is on the same grid as the first:
//   W-+-2-+
//   | | | |
//   +-1-+-+
//   |   | |
//   3-+-+-X
test "each lane is drawn between its own corners" {
  tab = open_tab("/?village=tale-2")
  outline = tab.attribute(css(".lane"), "d") else panic("no lanes are drawn")
  lanes = outline.replace(" M", "\nM").lines()
  expect lanes.map(lane => corners_of(lane).join(" ")).sorted() == [
    "A1 A2", "A1 B1", "A2 A3", "A2 B2", "A3 B3", "B1 B2", "B1 C1", "B2 C2", "B3 C3", "C1 C2",
    "C1 D1", "C2 C3", "C2 D2", "C3 D3", "D1 D2", "D2 D3",
  ]
}

fn texts_at(tab: BrowserTab, column: Int, row: Int, part: Str) -> List<Text> {
  tab.texts(css(".map [transform='translate({at(column, row).pair()})'] {part}"))
}

test "each house stands at its own doorstep, under its own button" {
  tab = open_tab("/?village=tale-2")
  for (column, row, house, label) in [
    (1, 1, "Widow", "the Widow"),
    (2, 0, "Twins", "the Twins"),
    (0, 2, "Baker", "the Baker"),
    (3, 2, "The Gazette", "the Gazette"),
  ] {
    expect texts_at(tab, column, row, ".house-name") == [house]

    (frame, button) = (tab.bounding_box(css(".map")), tab.bounding_box(role(:button, label)))
    middle = Point {
      x: button.x + button.width / 2.0 - frame.x,
      y: button.y + button.height / 2.0 - frame.y,
    }

    expect middle.distance(on_screen(tab, column, row)) < 1.0
  }
}

test "the numbers and the ticks follow the line, there and back" {
  tab = open_tab("/?village=tale-2")
  for key in ["right", "right", "down", "left"] { tab.press(key) }
  expect texts_at(tab, 2, 0, ".turn") == ["1"] and texts_at(tab, 1, 1, ".turn") == ["2"]
  expect tab.count(css(".turn")) == 2 and ticked(tab) == ["The Widow", "The Twins"]
  tab.press("backspace")
  expect tab.texts(css(".turn")) == ["1"] and ticked(tab) == ["The Twins"]
}

fn ticked(tab: BrowserTab) -> List<Text> {
  tab.texts(css(".cast li"))
    .filter(card => card.contains("✓"))
    .map(card => "{card.cut_text(" ✓").0}")
}
