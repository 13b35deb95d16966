// What's kept of a save that has been damaged.
import test_tabs { css, open_blank_tab, open_tab }
import ./helpers {
  FakeSpeaker, desktop, has_tick, lane_count, line, open_page, rumor, steer, tally, ticked_tales,
}
import ./speaker { Speaker }

with test_tabs

fn saved_text(corners: [(Int, Int)]) -> Text {
  "[{corners.map(((column, row)) => "\{\"column\":{column},\"row\":{row}}").join(",")}]"
}

test "a saved route that was tampered with stops where it breaks the rules" {
  corners = [(0, 1), (0, 0), (1, 0), (1, 2), (2, 1), (3, 1)]
  tab = open_page("/", saved: [("route-tale-1", saved_text(corners))])
  expect rumor(tab) == "Two vicars carried four hares at the market"
  expect tab.count(css("nav .won")) == 0

  far_away = `[{"column":0,"row":1},{"column":-9223372036854775808,"row":1}]`
  tab.store(:local, "route-tale-1", each("[]", "nonsense", `[{},{}]`, far_away))
  tab.reload()
  expect tab.is_disabled("Undo")
}

test "a saved line is kept up to its first unreadable corner, and no further" {
  damaged = `[{"column":0,"row":0},{"column":0,"row":1},{"column":0},{"column":0,"row":2}]`
  tab = open_page("/?village=tale-3", saved: [("route-tale-3", damaged)])
  expect line(tab) == "A1 A2" and tab.is_disabled("Redo")
}

test "a saved line can be rubbed out and redone, even if its Redo is missing or damaged"
    with Speaker = FakeSpeaker {} {
  tab = open_blank_tab()
  tab.store(:local, "route-tale-1", saved_text([(0, 1), (0, 0), (1, 0)]))
  drawn: Text? = each(
    none,
    "nonsense",
    saved_text([(0, 1), (0, 0)]),
    saved_text([(0, 1), (1, 1), (1, 0), (2, 0)]),
    saved_text([(0, 1), (0, 0), (1, 0), (1, 2), (2, 1), (3, 1)]),
    saved_text([(0, 1), (0, 0), (1, 0), (Int.min_value(), 0)]),
  )
  tab.store(:local, "drawn-tale-1", drawn)
  tab.visit("/")
  two_lanes = line(tab)
  expect tab.is_disabled("Redo") and rumor(tab) == "Two vicars carried four hares at the market"
  tab.press("r")
  tab.reload()
  tab.press("y")
  expect line(tab) == two_lanes
}

test "a saved Redo is kept up to its first unreadable corner" with Speaker = FakeSpeaker {} {
  damaged = `[{"column":0,"row":0},{"column":0,"row":1},{"column":0,"row":2},{"column":1}]`
  tab = open_page("/?village=tale-3", saved: [
    ("route-tale-3", saved_text([(0, 0), (0, 1)])),
    ("drawn-tale-3", damaged),
  ])
  expect line(tab) == "A1 A2"
  tab.click("Redo")
  expect line(tab) == "A1 A2 A3"
}

test "nothing is kept of a saved line or Redo that doesn't start at the well" {
  tab = open_page("/?village=tale-3", saved: [
    (each("route-tale-3", "drawn-tale-3"), saved_text([(2, 2), (0, 1), (0, 2)])),
  ])
  expect line(tab) == "A1" and tab.is_disabled("Redo")
}

test "a damaged entry among the saved wins is dropped alone, with no notice"
    with Speaker = FakeSpeaker {} {
  tab = open_page("/?village=tale-5", saved: [("progress", `{"won":["tale-1",5,"tale-2"]}`)])
  expect ticked_tales(tab) == "1 2"
  tab.click(css("nav a", text: "4"))
  steer(tab, "nesenne")
  tab.press("r")
  expect tab.count(css(".toast, [role=alert], .unsaved")) == 0
  expect ticked_tales(open_tab("/?village=tale-5")) == "1 2 4"
}

test "of three saves that are cut short, only the back issues keep anything"
    with Speaker = FakeSpeaker {} {
  whole = `[{"column":0,"row":1},{"column":1,"row":1},{"column":2,"row":1},{"column":3,"row":1}]`
  tab = open_page("/?village=tale-1", window: desktop, saved: [
    ("issues-tale-1", "[{whole},[\{\"col"),
    ("route-tale-1", whole[..whole.size - 1]),
    ("progress", `{"won":["tale-1","ta`),
  ])
  expect tally(tab) == "1 of 7" and lane_count(tab) == 0 and not has_tick(tab)
  expect tab.count(css(".toast, [role=alert], .unsaved")) == 0
}
