import test_tabs { BrowserTab, css, open_tab, wait }
import ./game { steer }
import ./sound { FakeSpeaker }
import ./speaker { Speaker }

with test_tabs, Speaker = FakeSpeaker {}

// What the button counts, as in "2 of 7".
pub fn tally(tab: BrowserTab) -> Text {
  label = tab.name_of(css(".tools button", showing: "Back issues"))
  label.strip_prefix("Back issues (")?.strip_suffix(")") else panic("the button has no count")
}

pub fn open_list(tab: BrowserTab) { tab.press_in("Back issues ({tally(tab)})", "enter") }

// Each front page in the list, as its stamp and then its headline.
pub fn listed(tab: BrowserTab) -> List<Text> {
  open_list(tab)
  stamps = tab.texts(css(".back-issues .stamp"))
  headlines = tab.texts(css(".back-issues .headline"))
  tab.click("Close")
  List.filled_by(headlines.size, i => "{stamps[i]} {headlines[i]}")
}

// Draws each route in turn, closes any comic, and starts over.
pub fn play(tab: BrowserTab, routes: [Str]) {
  for directions in routes {
    steer(tab, directions)
    wait(1s)
    if tab.count(css("dialog")) > 0 { tab.click("Close") }
    tab.press("r")
  }
}

test "a village has no back issues at first, and gives none away" {
  tab = open_tab("/")
  tab.click("Back issues (0 of 7)")
  expect tab.texts(css("dialog"))
    == ["Back issues 0 of 7. Each story that reaches the Gazette is filed here. Close"]
  expect tab.count(css("dialog .scene")) == 0
}

test "each story is listed once, with its picture and stamp, in the order first found" {
  tab = open_tab("/?village=tale-1")
  play(tab, ["seenwnees", "eee", "nessene", "sennese"])
  tab.reload()
  expect tally(tab) == "2 of 7"
  expect listed(tab) == [
    "Scoop! Four geese carried two vicars at the market",
    "Misprint One vicar carried two geese at the market",
  ]
  open_list(tab)
  expect tab.count(css(".back-issues li:first-child .doers .is-goose")) == 4
  expect tab.count(css(".back-issues li:last-child .others .is-goose")) == 2
}

test "a winning comic waits until the back issues are closed" {
  tab = open_tab("/")
  steer(tab, "nessene")
  open_list(tab)
  wait(2s)
  expect not tab.is_visible("Stop the presses!")
  tab.click("Close")
  expect tab.is_visible("Stop the presses!")
}
