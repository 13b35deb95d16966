// A win is saved, or the player is told that it wasn't.
import test_tabs { BrowserTab, css, open_tab }
import ./game { steer }
import ./sound { FakeSpeaker }
import ./speaker { Speaker }

with test_tabs, Speaker = FakeSpeaker {}

const winning_routes = ["nessene", "sseenness", "sseenwneess", "nesenne"]

// Goes to a tale by its number, which doesn't reload the page, and leaves no line there.
fn win(tab: BrowserTab, tale: Int) {
  tab.click(css("nav a", text: "{tale}"))
  steer(tab, winning_routes[tale - 1])
  tab.press("r")
}

fn ticks(tab: BrowserTab) -> Text { tab.texts(css("nav .won")).join(" ") }

fn open_fresh() -> BrowserTab { open_tab("/?village=tale-5") }

// Whether the page says that it couldn't save. The notice is dismissed.
fn take_warning(tab: BrowserTab) -> Bool {
  is_warned = tab.screen().contains("couldn't be saved")
  if is_warned { tab.click("Dismiss") }
  is_warned
}

// Both tabs are open, the storage is full, and the first tab has won tale 3.
fn after_failed_save() -> (BrowserTab, BrowserTab) {
  (one, other) = (open_fresh(), open_fresh())
  one.set_storage_full(true)
  win(one, 3)
  expect take_warning(one) and ticks(one) == "3"
  (one, other)
}

test "after a failed save and another tab's win, the next win saves them all" {
  (one, other) = after_failed_save()
  one.set_storage_full(false)
  win(other, 2)
  win(one, 1)
  win(one, 4)
  expect ticks(one) == "1 2 3 4" and not take_warning(one)
  expect ticks(open_fresh()) == "1 2 3 4"
}

test "a second win that can't be saved gets its tick, and a warning of its own" {
  (one, _) = after_failed_save()
  win(one, 1)
  expect ticks(one) == "1 3" and take_warning(one)
}
