// A win earns a tick, and is saved, or else the player is told that it wasn't.
import random
import test_tabs { BrowserTab, css, open_blank_tab, open_tab, wait }
import ./helpers { FakeSpeaker, has_tick, open_page, steer, ticked_tales, title }
import ./prompts { spot_name }
import ./samples { edition_named }
import ./speaker { Speaker }
import ./tales

with test_tabs

test "a title has a tick just when that village's win was saved" {
  won = ["tale-3", "daily-2027-01-08", "hamlet-3"]
  unwon = ["tale-1", "daily-2027-01-07", "village-20270108", "hamlet-30", "village-3"]
  tab = open_blank_tab()
  tab.store(:local, "progress", `{"won":["tale-3","daily-2027-01-08","hamlet-3"]}`)
  for id in won[..] + unwon {
    tab.visit("/?village={id}")
    expect has_tick(tab) == won.has(id)
  }
}

test "a won hamlet keeps its tick, and doesn't share it with another of the same name"
    with Speaker = FakeSpeaker {} {
  tab = open_tab("/?village=hamlet-3")
  steer(tab, "nneees")
  expect tab.texts(css(".journey .headline")) == ["Two kings carried four whales at the market"]
  tab.click("Start over")
  tab.reload()
  expect title(tab) == "The hamlet of Upper Earshot" and has_tick(tab)
  tab.visit("/?village=hamlet-59")
  expect title(tab) == "The hamlet of Upper Earshot" and not has_tick(tab)
  expect tab.is_disabled("Undo")
}

test "a win in every kind of village is remembered without its line" with Speaker = FakeSpeaker {} {
  set_time_limit(120s)
  id = each("tale-2", "daily-2027-01-07", "hamlet--1", "village-33", "town-0")
  solution = edition_named(id).puzzle().solution
  (tab, onlooker) = (open_tab("/?village={id}"), open_tab("/?village={id}"))
  for spot in solution.spots[1..] {
    expect not has_tick(tab)
    tab.press_in(spot_name(solution.village, spot), "enter")
  }

  expect has_tick(tab) and has_tick(onlooker)
  tab.press("r")
  tab.reload()
  expect has_tick(tab) and tab.is_disabled("Undo")
}

test "a misprint earns no tick" with Speaker = FakeSpeaker {} {
  tab = open_tab("/")
  steer(tab, "eee")
  expect tab.texts(css(".journey .stamp")) == ["Misprint"] and not has_tick(tab)
}

test "wins that an earlier visit saved still count, and aren't saved twice" {
  tab = open_page("/?village=tale-1", saved: [
    ("progress", `{"won":["tale-1","daily-2027-01-08","tale-3"]}`),
  ])
  expect tab.texts(css("nav .won")) == ["1", "3"]
  steer(tab, tales.all[0].directions)
  expect tab.texts(css(".journey .stamp")) == ["Scoop!"]
  expect tab.stored(:local, "progress") == `{"won":["tale-1","daily-2027-01-08","tale-3"]}`
}

test "two tabs that are played side by side keep each other's wins" {
  (one, other) = (open_tab("/?village=tale-1"), open_tab("/?village=tale-2"))
  steer(one, "nessen")
  steer(other, "sseennes")
  steer(one, "e")
  steer(other, "s")
  for tab in [one, other] {
    tab.reload()
    expect tab.texts(css("nav .won")) == ["1", "2"]
  }
}

const winning_routes = ["nessene", "sseenness", "sseenwneess", "nesenne"]

// Goes to a tale by its number, which doesn't reload the page, and leaves no line there.
fn win(tab: BrowserTab, tale: Int) {
  tab.click(css("nav a", text: "{tale}"))
  steer(tab, winning_routes[tale - 1])
  tab.press("r")
}

fn open_fresh() -> BrowserTab { open_tab("/?village=tale-5") }

// Whether the page says that it couldn't save. The notice is dismissed.
fn take_warning(tab: BrowserTab) -> Bool {
  is_warned = tab.screen().contains("couldn't be saved")
  if is_warned { tab.click("Dismiss") }
  is_warned
}

// Both tabs are open, the storage is full, and the first tab has won tale 3.
fn after_failed_save() -> (BrowserTab, BrowserTab) {
  (one, other) = (open_fresh(), open_fresh())
  one.set_storage_full(true)
  win(one, 3)
  expect take_warning(one) and ticked_tales(one) == "3"
  (one, other)
}

test "after a failed save and another tab's win, the next win saves them all"
    with Speaker = FakeSpeaker {} {
  (one, other) = after_failed_save()
  one.set_storage_full(false)
  win(other, 2)
  win(one, 1)
  win(one, 4)
  expect ticked_tales(one) == "1 2 3 4" and not take_warning(one)
  expect ticked_tales(open_fresh()) == "1 2 3 4"
}

test "a second win that can't be saved gets its tick, and a warning of its own"
    with Speaker = FakeSpeaker {} {
  (one, _) = after_failed_save()
  win(one, 1)
  expect ticked_tales(one) == "1 3" and take_warning(one)
}

test "one warning stays up, until it's dismissed or the wins are saved"
    with Speaker = FakeSpeaker {} {
  tab = open_fresh()
  tab.set_storage_full(true)
  for tale in [3, 1] { win(tab, tale) }
  wait(1m)
  expect tab.count(css(".toast", showing: "Your win couldn't be saved on this device.")) == 1
  tab.set_storage_full(false)
  win(tab, 4)
  wait(1s)
  expect tab.count(css(".toast")) == 0
}

const dare_words = "six-frogs-carried-three-mayors-by-the-pond"

fn stored_wins(tab: BrowserTab) -> List<Text> {
  text = tab.stored(:local, "progress") else return []
  json.parse(text).at("won").decode<List<Text>>().sorted()
}

type Step = win_tale | win_dare | fill_or_make_room | reload

test "whatever two tabs do, each win is saved or warned of, and none is lost"
    with Speaker = FakeSpeaker {} {
  set_time_limit(120s)
  var luck = random.new(each(0..16))
  tabs = [open_fresh(), open_fresh()]
  var stored = Set<Text>(), waiting = [Set<Text>(), Set<Text>()], is_full = false
  for _ in 0..14 {
    (here, tale) = (luck.below(2), 1 + luck.below(4))
    tab = tabs[here]

    // Half of the steps win a tale.
    step = if luck.chance(0.5) { Step.win_tale } else { Step.all[1 + luck.below(3)] }
    match step {
      :win_tale => {
        win(tab, tale)
        waiting[here].add("tale-{tale}")
      }
      :win_dare => {
        tab.visit("/?village=tale-3&dare={dare_words}")
        steer(tab, "eeswsee")
        tab.press("r")
        expect has_tick(tab)
        waiting[here] = Set.of([Text("dare-tale-3/{dare_words}")])
      }
      :fill_or_make_room => {
        is_full = not is_full
        tab.set_storage_full(is_full)
      }
      :reload => {
        tab.reload()
        waiting[here] = Set()
      }
    }

    is_win = step is :win_tale | :win_dare
    if is_win and not is_full {
      for id in waiting[here] { stored.add(id) }
    }

    expect take_warning(tab) == (is_win and waiting[here].any(id => not stored.has(id)))
    expect stored_wins(tab) == stored.keys().sorted()
    for i, onlooker in tabs {
      won = [1, 2, 3, 4].filter(n => stored.has("tale-{n}") or waiting[i].has("tale-{n}"))
      expect ticked_tales(onlooker) == won.map(n => "{n}").join(" ")
    }
  }
}

test "a tab that didn't hear of another's win doesn't save over it" with Speaker = FakeSpeaker {} {
  tab = open_fresh()
  tab.store(:local, "progress", `{"won":["tale-2"]}`, is_heard: false)
  win(tab, 1)
  expect ticked_tales(tab) == "1 2" and ticked_tales(open_fresh()) == "1 2"
}

test "a win that another tab saves over at the same moment is saved again, or warned of"
    with Speaker = FakeSpeaker {} {
  tab = open_fresh()
  win(tab, 1)
  is_full = each(false, true)
  tab.set_storage_full(is_full)
  tab.store(:local, "progress", `{"won":["tale-2"]}`)
  expect ticked_tales(tab) == "1 2" and take_warning(tab) == is_full
  expect ticked_tales(open_fresh()) == (if is_full { "2" } else { "1 2" })
}

test "clearing the site's data clears the ticks that were saved" with Speaker = FakeSpeaker {} {
  tab = open_fresh()
  win(tab, 1)
  tab.store(:local, "progress", none)
  expect ticked_tales(tab) == ""
  win(tab, 2)
  expect ticked_tales(open_fresh()) == "2"
}
