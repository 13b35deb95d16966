// What the tests of the page share: ways to open it, to play it and to read it back. A helper that
// only one file needs stays in that file.
import json
import test_tabs { BrowserTab, css, open_blank_tab, wait }
import ./edition { Edition, expect_order_matters }
import ./generator { Scale }
import ./model { every_story }
import ./speaker { Speaker }
import ./tales
import ./wording { sentence }

pub data FakeSpeaker {}

pub FakeSpeaker is Speaker {
  fn is_allowed(self) -> Bool { true }
  fn play(self, _frequencies: [F64], _beat: F64) {}
}

// A mutter has four notes, and the fanfare has five.
pub fn tune_lengths() -> List<Int> { Speaker.play.calls.map(call => call.args.frequencies.size) }

pub const last_tale_stories = every_story(tales.all[9].puzzle())

pub fn open_last_tale(filed: Int) -> BrowserTab {
  tab = open_blank_tab()
  var routes = last_tale_stories.values()
  routes.truncate(filed)
  tab.store(:local, "issues-tale-10", json.encode(routes))
  tab.visit("/?village=tale-10")
  tab
}

pub type Key = up | down | left | right | backspace | r

table arrow(direction: u8) -> Str {
  'n'  => "up"
  'e'  => "right"
  's'  => "down"
  else => "left"
}

pub fn steer(tab: BrowserTab, directions: Str) {
  for direction in directions.bytes { tab.press(arrow(direction)) }
}

pub fn walk(tab: BrowserTab, stops: [Str]) {
  for stop in stops { tab.click(stop) }
}

// Draws each route in turn, closes any comic, and starts over.
pub fn play(tab: BrowserTab, routes: [Str]) {
  for directions in routes {
    steer(tab, directions)
    wait(1s)
    if tab.count(css("dialog")) > 0 { tab.click("Close") }
    tab.press("r")
  }
}

pub fn open_list(tab: BrowserTab) { tab.press_in("Back issues ({tally(tab)})", "enter") }

// Opens the comic of the front page at this place in the list, counting from 1.
pub fn read_issue(tab: BrowserTab, number: Int) {
  open_list(tab)
  tab.click(front_page(number))
}

pub fn front_page(number: Int) -> Text { css(".back-issues li:nth-child({number}) button") }

pub fn title(tab: BrowserTab) -> Text { tab.texts(css(".board h2")).join("|") }

pub fn rumor(tab: BrowserTab) -> Text { tab.texts(css(".latest .speech")).join("|") }

pub fn prompt(tab: BrowserTab) -> Text { tab.texts(css(".prompt")).join("|") }

// Whether the title shows a tick, which a screen reader has to agree with.
pub fn has_tick(tab: BrowserTab) -> Bool {
  is_drawn = tab.count(css(".board > h2.won")) == 1
  expect tab.name_of(css(".board > h2")) == title(tab) + (if is_drawn { " (won)" } else { "" })
  is_drawn
}

pub fn line(tab: BrowserTab) -> Text {
  tab.attribute(css(".route"), "d") else panic("no line is drawn")
}

pub fn corner_count(tab: BrowserTab) -> Int { tab.count(css(".spot[aria-pressed=true]")) }

// What the button counts, as in "2 of 7".
pub fn tally(tab: BrowserTab) -> Text {
  label = tab.name_of(css(".tools button", showing: "Back issues"))
  label.strip_prefix("Back issues (")?.strip_suffix(")") else panic("the button has no count")
}

// Each front page in the list, as its stamp and then its headline.
pub fn listed(tab: BrowserTab) -> List<Text> {
  open_list(tab)
  stamps = tab.texts(css(".back-issues .stamp"))
  headlines = tab.texts(css(".back-issues .headline"))
  tab.click("Close")
  List.filled_by(headlines.size, i => "{stamps[i]} {headlines[i]}")
}

// The tab's address names a village of this size where the order matters, and that's what it shows.
pub fn expect_random_village(tab: BrowserTab, scale: Scale) {
  id = tab.address().strip_prefix("/?village=") else panic("the address names no village")
  edition = Edition.from_id(id) else panic("the link isn't read")
  expect_order_matters(edition, scale)
  expect title(tab) == edition.title() and tab.count(css(".cast li")) == scale.houses
  expect tab.texts(css(".wanted .headline")) == [sentence(edition.puzzle().headline)]
}
