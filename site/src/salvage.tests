// What's kept of a damaged save: first by each reader, and then in the page.
import test_tabs { css, open_blank_tab, open_tab }
import ./helpers {
  FakeSpeaker, desktop, has_tick, lane_count, line, open_page, rumor, steer, tally, ticked_tales,
}
import ./samples { along }
import ./speaker { Speaker }

// Values that JSON allows, but that a strict reader of the whole save might refuse.
fn awkward_values() -> List<Text> {
  [`{"row":0,"row":1}`, "1e999", "9".repeat(30), `["\ud800"]`, "[".repeat(500) + "]".repeat(500)]
}

test "a saved list is read up to its first entry that isn't a corner, and no further" (
  before: List<Spot>,
  stray: json.Sample,
  after: List<Spot>,
  pick: u8,
) {
  // The drawn value is put in a list, so that it can't happen to be a corner.
  damages: List<Text> = ["[{stray.tree().json()}]", "null", `{"row":1}`, `{"column":"0","row":1}`]
  all_damages = damages + awkward_values()
  entries = before.map(spot => json.encode(spot))
    + [all_damages[Int(pick) % all_damages.size]]
    + after.map(spot => json.encode(spot))
  expect readable_corners("[{entries.join(",")}]") == before
  expect readable_corners(json.encode(before + after)) == before + after
}

test "a line that can't be read as a list at all has no corners" {
  text = each("", "nonsense", "null", `{"column":0,"row":0}`, `[{"column":0,"row":0},{"col`)
  expect readable_corners(text) is none
}

test "whatever else is in the saved list, just its names are read as wins" (
  entries: List<json.Sample>,
  at: u8,
) {
  var written = entries.map(entry => entry.tree().json())
  awkward = awkward_values()
  written.insert(Int(at) % (written.size + 1), awkward[Int(at) % awkward.size])
  names = entries.filter_map(entry => if entry is :text(name) { Text(name) } else { none })
  expect readable_wins("\{\"won\":[{written.join(",")}]}").won == names
}

test "wins that can't be read as a list at all count as none" {
  text = each("", "nonsense", "null", `["tale-1"]`, `{"won":"tale-1"}`, `{"won":["tale-1","ta`)
  expect readable_wins(text).won.is_empty()
}

test "whichever byte of a save is damaged, the routes that it's not in are still read" {
  routes: List<List<Spot>> = [along("eee"), along("seeen"), along("neees")]
  text = json.encode(routes)
  for route in routes {
    own_text = json.encode(route)
    start = text.find_bytes(own_text) else panic("the route isn't in the save")
    for at in 0..text.size {
      if start <= at < start + own_text.size { continue }
      for damage in ["", "[", "]", "\"", "x"] {
        expect readable_routes("{text[..at]}{damage}{text[at + 1..]}").has(route)
      }
    }
  }
}

fn saved_text(corners: [(Int, Int)]) -> Text {
  "[{corners.map(((column, row)) => "\{\"column\":{column},\"row\":{row}}").join(",")}]"
}

test "a saved route that was tampered with stops where it breaks the rules" with test_tabs {
  corners = [(0, 1), (0, 0), (1, 0), (1, 2), (2, 1), (3, 1)]
  tab = open_page("/", saved: [("route-tale-1", saved_text(corners))])
  expect rumor(tab) == "Two vicars carried four hares at the market"
  expect tab.count(css("nav .won")) == 0

  far_away = `[{"column":0,"row":1},{"column":-9223372036854775808,"row":1}]`
  tab.store(:local, "route-tale-1", each("[]", "nonsense", `[{},{}]`, far_away))
  tab.reload()
  expect tab.is_disabled("Undo")
}

test "a saved line is kept up to its first unreadable corner, and no further" with test_tabs {
  damaged = `[{"column":0,"row":0},{"column":0,"row":1},{"column":0},{"column":0,"row":2}]`
  tab = open_page("/?village=tale-3", saved: [("route-tale-3", damaged)])
  expect line(tab) == "A1 A2" and tab.is_disabled("Redo")
}

test "a saved line can be rubbed out and redone, even if its Redo is missing or damaged"
    with test_tabs, Speaker = FakeSpeaker {} {
  tab = open_blank_tab()
  tab.store(:local, "route-tale-1", saved_text([(0, 1), (0, 0), (1, 0)]))
  drawn: Text? = each(
    none,
    "nonsense",
    saved_text([(0, 1), (0, 0)]),
    saved_text([(0, 1), (1, 1), (1, 0), (2, 0)]),
    saved_text([(0, 1), (0, 0), (1, 0), (1, 2), (2, 1), (3, 1)]),
    saved_text([(0, 1), (0, 0), (1, 0), (Int.min_value(), 0)]),
  )
  tab.store(:local, "drawn-tale-1", drawn)
  tab.visit("/")
  two_lanes = line(tab)
  expect tab.is_disabled("Redo") and rumor(tab) == "Two vicars carried four hares at the market"
  tab.press("r")
  tab.reload()
  tab.press("y")
  expect line(tab) == two_lanes
}

test "a saved Redo is kept up to its first unreadable corner"
    with test_tabs, Speaker = FakeSpeaker {} {
  damaged = `[{"column":0,"row":0},{"column":0,"row":1},{"column":0,"row":2},{"column":1}]`
  tab = open_page("/?village=tale-3", saved: [
    ("route-tale-3", saved_text([(0, 0), (0, 1)])),
    ("drawn-tale-3", damaged),
  ])
  expect line(tab) == "A1 A2"
  tab.click("Redo")
  expect line(tab) == "A1 A2 A3"
}

test "nothing is kept of a saved line or Redo that doesn't start at the well" with test_tabs {
  tab = open_page("/?village=tale-3", saved: [
    (each("route-tale-3", "drawn-tale-3"), saved_text([(2, 2), (0, 1), (0, 2)])),
  ])
  expect line(tab) == "A1" and tab.is_disabled("Redo")
}

test "a damaged entry among the saved wins is dropped alone, with no notice"
    with test_tabs, Speaker = FakeSpeaker {} {
  tab = open_page("/?village=tale-5", saved: [("progress", `{"won":["tale-1",5,"tale-2"]}`)])
  expect ticked_tales(tab) == "1 2"
  tab.click(css("nav a", text: "4"))
  steer(tab, "nesenne")
  tab.press("r")
  expect tab.count(css(".toast, [role=alert], .unsaved")) == 0
  expect ticked_tales(open_tab("/?village=tale-5")) == "1 2 4"
}

test "of three saves that are cut short, only the back issues keep anything"
    with test_tabs, Speaker = FakeSpeaker {} {
  whole = `[{"column":0,"row":1},{"column":1,"row":1},{"column":2,"row":1},{"column":3,"row":1}]`
  tab = open_page("/?village=tale-1", window: desktop, saved: [
    ("issues-tale-1", "[{whole},[\{\"col"),
    ("route-tale-1", whole[..whole.size - 1]),
    ("progress", `{"won":["tale-1","ta`),
  ])
  expect tally(tab) == "1 of 7" and lane_count(tab) == 0 and not has_tick(tab)
  expect tab.count(css(".toast, [role=alert], .unsaved")) == 0
}
