// A win is saved, or the player is told that it wasn't.
import json
import random
import test_tabs { BrowserTab, css, open_tab, wait }
import ./helpers { FakeSpeaker, has_tick, open_page, steer }
import ./speaker { Speaker }

with test_tabs, Speaker = FakeSpeaker {}

const winning_routes = ["nessene", "sseenness", "sseenwneess", "nesenne"]

// Goes to a tale by its number, which doesn't reload the page, and leaves no line there.
fn win(tab: BrowserTab, tale: Int) {
  tab.click(css("nav a", text: "{tale}"))
  steer(tab, winning_routes[tale - 1])
  tab.press("r")
}

fn ticks(tab: BrowserTab) -> Text { tab.texts(css("nav .won")).join(" ") }

fn open_fresh() -> BrowserTab { open_tab("/?village=tale-5") }

// Whether the page says that it couldn't save. The notice is dismissed.
fn take_warning(tab: BrowserTab) -> Bool {
  is_warned = tab.screen().contains("couldn't be saved")
  if is_warned { tab.click("Dismiss") }
  is_warned
}

// Both tabs are open, the storage is full, and the first tab has won tale 3.
fn after_failed_save() -> (BrowserTab, BrowserTab) {
  (one, other) = (open_fresh(), open_fresh())
  one.set_storage_full(true)
  win(one, 3)
  expect take_warning(one) and ticks(one) == "3"
  (one, other)
}

test "after a failed save and another tab's win, the next win saves them all" {
  (one, other) = after_failed_save()
  one.set_storage_full(false)
  win(other, 2)
  win(one, 1)
  win(one, 4)
  expect ticks(one) == "1 2 3 4" and not take_warning(one)
  expect ticks(open_fresh()) == "1 2 3 4"
}

test "a second win that can't be saved gets its tick, and a warning of its own" {
  (one, _) = after_failed_save()
  win(one, 1)
  expect ticks(one) == "1 3" and take_warning(one)
}

test "one warning stays up, until it's dismissed or the wins are saved" {
  tab = open_fresh()
  tab.set_storage_full(true)
  for tale in [3, 1] { win(tab, tale) }
  wait(1m)
  expect tab.count(css(".toast", showing: "Your win couldn't be saved on this device.")) == 1
  tab.set_storage_full(false)
  win(tab, 4)
  wait(1s)
  expect tab.count(css(".toast")) == 0
}

const dare_words = "six-frogs-carried-three-mayors-by-the-pond"

fn stored_wins(tab: BrowserTab) -> List<Text> {
  text = tab.stored(:local, "progress") else return []
  json.parse(text).at("won").decode<List<Text>>().sorted()
}

type Step = win_tale | win_dare | fill_or_make_room | reload

test "whatever two tabs do, each win is saved or warned of, and none is lost" {
  set_time_limit(120s)
  var luck = random.new(each(0..16))
  tabs = [open_fresh(), open_fresh()]
  var saved = Set<Text>(), unsaved = [Set<Text>(), Set<Text>()], is_full = false
  for _ in 0..14 {
    (here, tale) = (luck.below(2), 1 + luck.below(4))
    tab = tabs[here]

    // Half of the steps win a tale.
    step = if luck.chance(0.5) { Step.win_tale } else { Step.all[1 + luck.below(3)] }
    match step {
      :win_tale => {
        win(tab, tale)
        unsaved[here].add("tale-{tale}")
      }
      :win_dare => {
        tab.visit("/?village=tale-3&dare={dare_words}")
        steer(tab, "eeswsee")
        tab.press("r")
        expect has_tick(tab)
        unsaved[here] = Set.of([Text("dare-tale-3/{dare_words}")])
      }
      :fill_or_make_room => {
        is_full = not is_full
        tab.set_storage_full(is_full)
      }
      :reload => {
        tab.reload()
        unsaved[here] = Set()
      }
    }

    is_win = step is :win_tale | :win_dare
    if is_win and not is_full {
      for id in unsaved[here] { saved.add(id) }
    }

    expect take_warning(tab) == (is_win and unsaved[here].any(id => not saved.has(id)))
    expect stored_wins(tab) == saved.keys().sorted()
    for i, onlooker in tabs {
      won = [1, 2, 3, 4].filter(n => saved.has("tale-{n}") or unsaved[i].has("tale-{n}"))
      expect ticks(onlooker) == won.map(n => "{n}").join(" ")
    }
  }
}

test "a tab that didn't hear of another's win doesn't save over it" {
  tab = open_fresh()
  tab.store(:local, "progress", `{"won":["tale-2"]}`, is_heard: false)
  win(tab, 1)
  expect ticks(tab) == "1 2" and ticks(open_fresh()) == "1 2"
}

test "a win that another tab saves over at the same moment is saved again, or warned of" {
  tab = open_fresh()
  win(tab, 1)
  is_full = each(false, true)
  tab.set_storage_full(is_full)
  tab.store(:local, "progress", `{"won":["tale-2"]}`)
  expect ticks(tab) == "1 2" and take_warning(tab) == is_full
  expect ticks(open_fresh()) == (if is_full { "2" } else { "1 2" })
}

test "clearing the site's data clears the ticks that were saved" {
  tab = open_fresh()
  win(tab, 1)
  tab.store(:local, "progress", none)
  expect ticks(tab) == ""
  win(tab, 2)
  expect ticks(open_fresh()) == "2"
}

test "a damaged entry among the saved wins is dropped alone, with no notice" {
  tab = open_page("/?village=tale-5", saved: [("progress", `{"won":["tale-1",5,"tale-2"]}`)])
  expect ticks(tab) == "1 2"
  win(tab, 4)
  expect tab.count(css(".toast, [role=alert], .unsaved")) == 0
  expect ticks(open_fresh()) == "1 2 4"
}
