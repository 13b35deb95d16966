// What the tests of the page share: ways to open it, to play it and to read it back. A helper that
// only one file needs stays in that file.
import json
import test_tabs { BrowserTab, css, open_blank_tab, wait }
import ./chart { Chart }
import ./edition { expect_order_matters }
import ./generator { Scale }
import ./model { every_story }
import ./samples { edition_named }
import ./speaker { Speaker }
import ./tales
import ./village { Spot }
import ./wording { sentence }

pub data FakeSpeaker {}

pub FakeSpeaker is Speaker {
  fn is_allowed(self) -> Bool { true }
  fn play(self, _frequencies: [F64], _beat: F64) {}
}

// A mutter has four notes, and the fanfare has five.
pub fn tune_lengths() -> List<Int> { Speaker.play.calls.map(call => call.args.frequencies.size) }

pub const desktop = (1400, 900)

// Opens a tab whose window, time zone and saved texts are set before the page loads.
pub fn open_page(
  address: Str,
  window: (Int, Int)? = none,
  zone: Str? = none,
  saved: [(Str, Str)] = [],
) -> BrowserTab {
  tab = open_blank_tab()
  if window is some((width, height)) { tab.resize(width, height) }
  if zone is some(name) { tab.set_time_zone(name) }
  for (key, text) in saved { tab.store(:local, key, text) }
  tab.visit(address)
  tab
}

pub const last_tale_stories = every_story(tales.all[9].puzzle())

pub fn open_last_tale(filed: Int) -> BrowserTab {
  var routes = last_tale_stories.values()
  routes.truncate(filed)
  open_page("/?village=tale-10", saved: [("issues-tale-10", json.encode(routes))])
}

pub type Key = up | down | left | right | backspace | r

// A move is a direction in the village, or else a command's key. A phone's map stands upright.
pub fn key_for(move: Str, is_upright: Bool = false) -> Text {
  way = ["n", "e", "s", "w"].find(move) else return move
  if is_upright {
    ["left", "down", "right", "up"][way]
  } else {
    ["up", "right", "down", "left"][way]
  }
}

// Walks by the arrow keys, where "ees" is east, east and south.
pub fn steer(tab: BrowserTab, directions: Str) {
  for direction in directions.chars { tab.press(key_for("{direction}")) }
}

pub fn walk(tab: BrowserTab, stops: [Str]) {
  for stop in stops { tab.click(stop) }
}

// Asks for a hint, and takes the step that it names.
pub fn follow_hint(tab: BrowserTab) {
  tab.press("h")
  advice = prompt(tab)
  next = advice.strip_prefix("Psst! Follow the blue dots to ")?.strip_suffix(".")
  tab.press_in(next else panic("there's no hint"), "enter")
}

// Draws each route in turn, closes any comic, and starts over.
pub fn play(tab: BrowserTab, routes: [Str]) {
  for directions in routes {
    steer(tab, directions)
    wait(1s)
    if tab.count(css("dialog")) > 0 { tab.click("Close") }
    tab.press("r")
  }
}

pub fn open_list(tab: BrowserTab) { tab.press_in("Back issues ({tally(tab)})", "enter") }

// Opens the comic of the front page at this place in the list, counting from 1.
pub fn read_issue(tab: BrowserTab, number: Int) {
  open_list(tab)
  tab.click(front_page(number))
}

pub fn front_page(number: Int) -> Text { css(".back-issues li:nth-child({number}) button") }

pub fn title(tab: BrowserTab) -> Text { tab.texts(css(".board h2")).join("|") }

pub fn rumor(tab: BrowserTab) -> Text { tab.texts(css(".latest .speech")).join("|") }

pub fn prompt(tab: BrowserTab) -> Text { tab.texts(css(".prompt")).join("|") }

// Whether the title shows a tick, which a screen reader has to agree with.
pub fn has_tick(tab: BrowserTab) -> Bool {
  is_drawn = tab.count(css(".board > h2.won")) == 1
  expect tab.name_of(css(".board > h2")) == title(tab) + (if is_drawn { " (won)" } else { "" })
  is_drawn
}

// The numbers of the tales that are ticked, as in "1 3".
pub fn ticked_tales(tab: BrowserTab) -> Text { tab.texts(css("nav .won")).join(" ") }

// The line on the map, as in "A2 A1 B1". A screen reader is told of it by which corners' buttons
// are pressed, so those have to agree.
pub fn line(tab: BrowserTab) -> Text {
  corners = corners_of(tab.attribute(css(".route"), "d") else panic("no line is drawn"))
  labels = corners.map(name => "[aria-label='corner {name}']") + ["[aria-label='the well']"]
  expect tab.count(css(".spot[aria-pressed=true]")) == corners.size
  expect tab.count(css(".spot[aria-pressed=false]:is({labels.join(", ")})")) == 0
  corners.join(" ")
}

pub fn lane_count(tab: BrowserTab) -> Int { line(tab).bytes.count(byte => byte == ' ') }

// Unless the window is a phone's, every village is drawn at this chart's points.
const largest_chart = Chart { columns: 5, rows: 4, is_upright: false }
const all_corners = List.filled_by(20, i => Spot { column: i % 5, row: i / 5 })

// The names of the corners that an SVG path goes through. It has to bend just as the lanes do.
pub fn corners_of(path: Str) -> List<Text> {
  spots = path.replace("M", "").split_text(" Q").list().map(piece => {
    found = all_corners.first_where(it => " {piece}".ends_with(" {largest_chart.point(it).pair()}"))
    found else panic("the path leaves the corners")
  })

  expect path == largest_chart.path(spots)
  spots.map(spot => "{Char(u8(spot.column) + 'A')}{spot.row + 1}")
}

// What the button counts, as in "2 of 7".
pub fn tally(tab: BrowserTab) -> Text {
  label = tab.name_of(css(".tools button", showing: "Back issues"))
  label.strip_prefix("Back issues (")?.strip_suffix(")") else panic("the button has no count")
}

// Each front page in the list, as its stamp and then its headline.
pub fn listed(tab: BrowserTab) -> List<Text> {
  open_list(tab)
  stamps = tab.texts(css(".back-issues .stamp"))
  headlines = tab.texts(css(".back-issues .headline"))
  tab.click("Close")
  List.filled_by(headlines.size, i => "{stamps[i]} {headlines[i]}")
}

// The tab's address names a village of this size where the order matters, and that's what it shows.
pub fn expect_random_village(tab: BrowserTab, scale: Scale) {
  id = tab.address().strip_prefix("/?village=") else panic("the address names no village")
  edition = edition_named(id)
  expect_order_matters(edition, scale)
  expect title(tab) == edition.title() and tab.count(css(".cast li")) == scale.houses
  expect tab.texts(css(".wanted .headline")) == [sentence(edition.puzzle().headline)]
}
