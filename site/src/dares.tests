// Dares, as they're sent and played in the page.
import json
import test_tabs { BrowserTab, css, open_blank_tab, open_tab, role, wait }
import ./edition { every_tale }
import ./helpers {
  FakeSpeaker, desktop, follow_hint, has_tick, line, listed, open_page, play, prompt, read_issue,
  rumor, steer, tally, title,
}
import ./model { every_story }
import ./prompts { spot_name }
import ./samples { edition_named }
import ./speaker { Speaker }

with test_tabs, Speaker = FakeSpeaker {}

const six_frogs = "Six frogs carried three mayors by the pond"
const eight_frogs = "Eight frogs carried two mayors by the pond"
const six_frogs_link = "/?village=tale-3&dare=six-frogs-carried-three-mayors-by-the-pond"
const own_puzzle = "Play the village's own puzzle"

fn wanted(tab: BrowserTab) -> Text { tab.texts(css(".wanted .headline")).join("|") }

fn is_untouched(tab: BrowserTab) -> Bool {
  tab.is_disabled("Undo") and tab.is_disabled("Redo") and not has_tick(tab)
}

fn copy_dare(tab: BrowserTab) -> Text {
  tab.press_in("Dare a friend", "enter")
  tab.copied() else panic("nothing was copied")
}

fn link_in(dare: Str) -> Text {
  "/?{dare.cut_text("/?").1 else panic("the dare has no link")}"
}

test "two routes to one story copy the very same dare" {
  var dares = List<Text>()
  for directions in ["eeswsee", "eeswwseee"] {
    tab = open_tab("/?village=tale-3")
    expect tally(tab) == "0 of 9"
    steer(tab, directions)
    read_issue(tab, 1)
    dares.push(copy_dare(tab))

    // A test's second browser would have another origin, so this one is wiped instead.
    for key in tab.stored_keys(:local) { tab.store(:local, key, none) }
    tab.close()
  }

  expect dares[0] == dares[1]
  [fact, headline, question] = dares[0].lines() else panic("it isn't three lines")
  expect fact == "It left the well as “One mayor carried three frogs by the pond.”"
  expect headline == "It arrived as “{six_frogs}.”"
  expect question.starts_with("Can you work out how? http") and link_in(question) == six_frogs_link
}

test "the hints win a dare, which is passed on, and leads to a village that it hasn't won" {
  tab = open_tab(six_frogs_link)
  expect title(tab) == "A dare · No. 3: The Second Post" and tab.title().ends_with(title(tab))
  expect wanted(tab) == six_frogs and rumor(tab) == "One mayor carried three frogs by the pond"
  expect tab.texts(css(".wanted mark")) == ["Six", "frogs", "mayors"]
  expect is_untouched(tab) and tally(tab) == "0 of 9" and tab.count(css(".alert")) == 0
  for _ in 0..7 { follow_hint(tab) }
  expect prompt(tab).starts_with("Scoop!") and has_tick(tab) and tab.count(css("nav .won")) == 0
  wait(1s)
  expect tab.texts(css("dialog :is(.headline, .stamp)")) == [six_frogs, "Scoop!"]
  expect tab.is_focused(own_puzzle)
  expect link_in(copy_dare(tab)) == six_frogs_link
  tab.click(own_puzzle)
  expect tab.address() == "/?village=tale-3" and wanted(tab) == eight_frogs
  expect is_untouched(tab) and tally(tab) == "1 of 9" and listed(tab) == ["Misprint {six_frogs}"]
}

test "in a dare, the village's own headline is a misprint, and wins nothing by being filed" {
  tab = open_tab(six_frogs_link)
  steer(tab, "sseenwneess")
  drawn = line(tab)
  expect prompt(tab).starts_with("Misprint! They ran “{eight_frogs}.”") and not has_tick(tab)
  expect listed(tab) == ["Misprint {eight_frogs}"]
  tab.click("No. 3: The Second Post")
  expect is_untouched(tab) and tab.count(css("nav .won")) == 0
  expect tally(tab) == "1 of 9" and listed(tab) == ["Scoop! {eight_frogs}"]
  read_issue(tab, 1)
  expect link_in(copy_dare(tab)) == "/?village=tale-3"
  tab.back()
  expect wanted(tab) == six_frogs and line(tab) == drawn and tab.count(css("dialog")) == 0
}

test "a link that dares the village's own headline is just that village's puzzle" {
  tab = open_page(
    "/?village=tale-3&dare=eight-frogs-carried-two-mayors-by-the-pond",
    window: desktop,
  )
  expect title(tab) == "No. 3: The Second Post" and tab.texts(css("nav [aria-current]")) == ["3"]
  expect tab.count(css(".toast, [role=alert], .unsaved")) == 0
  steer(tab, "sseenwneess")
  wait(1s)
  expect has_tick(tab) and tab.texts(css("nav .won")) == ["3"] and tab.is_visible("Next tale")
}

test "a village and each of its dares keep their own line, Redo and tick" {
  set_time_limit(120s)
  other_link = "/?village=tale-3&dare=two-mayors-carried-six-frogs-by-the-pond"
  games = [
    ("/?village=tale-3", "sseenwneess", true),
    (six_frogs_link, "eeess", false),
    (other_link, "eeess", true),
  ]
  tab = open_blank_tab()

  var lines = List<Text>()
  for (link, directions, _) in games {
    tab.visit(link)
    expect is_untouched(tab)
    steer(tab, directions)
    lines.push(line(tab))
    tab.press("r")
  }

  for i, (link, _, is_won) in games {
    tab.visit(link)
    expect tab.is_disabled("Undo") and has_tick(tab) == is_won and tally(tab) == "2 of 9"
    tab.press("y")
    expect line(tab) == lines[i]
  }
}

// A test's clock starts on 2027-03-01.
test "a dare from a daily or a random village is won without ticking it, or Daily" {
  id = each("daily-2027-03-01", "town-77")
  sender = open_tab("/?village={id}")
  stops = misprint_stops(id)
  for stop in stops { sender.press_in(stop, "enter") }
  read_issue(sender, 1)
  link = link_in(copy_dare(sender))
  friend = open_tab(link.replace("/?", "/index.html?"), browser: "friend")
  for stop in stops { friend.press_in(stop, "enter") }
  expect friend.texts(css(".won")) == ["A dare · {title(sender)}"]
  wait(1s)
  friend.click(own_puzzle)
  expect title(friend) == title(sender) and is_untouched(friend)
}

fn misprint_stops(id: Str) -> List<Text> {
  puzzle = edition_named(id).puzzle()
  for story, spots in every_story(puzzle) {
    if story == puzzle.fact or story == puzzle.headline { continue }
    return spots[1..].map(spot => spot_name(puzzle.village(), spot))
  }

  panic("the village has no misprint")
}

test "a dare's comic doesn't announce that all the tales are won" {
  tab = open_tab(six_frogs_link)
  tab.store(:local, "progress", "\{\"won\":{json.encode(every_tale().map(tale => tale.id()))}}")
  steer(tab, "eeswwseee")
  wait(1s)
  expect tab.is_visible("Stop the presses!") and tab.count(css("nav .won")) == 10
  expect tab.count(css(".cheer")) == 0
}

test "a garbled dare says so, and gives the village's own puzzle" {
  words = each(
    "five-frogs-carried-two-mayors-by-the-pond",
    "one-mayor-carried-three-frogs-by-the-pond",
    "six-frogs-carried-three-mayors",
    "99999999999999999999-frogs-carried-two-mayors-by-the-pond",
    "junk",
    "%E0%A4%",
    "",
  )
  tab = open_tab("/?village=tale-3&dare={words}")
  expect tab.texts(role(:alert))
    == ["That dare got garbled on the way. Here's the village's own puzzle."]
  expect wanted(tab) == eight_frogs and title(tab) == "No. 3: The Second Post"
}

test "a dare that has lost its village isn't played in another" {
  village = each("", "village=tale-99&")
  tab = open_tab("/?{village}dare=one-vicar-carried-two-geese-at-the-market")
  expect tab.count(role(:alert), showing: "garbled") == 1 and title(tab) == "No. 1: Pass It On"
}

test "back issues that can't be saved still pass between a dare and its village" {
  tab = open_tab(six_frogs_link)
  tab.set_storage_full(true)
  play(tab, ["eeswsee"])
  tab.click("No. 3: The Second Post")
  play(tab, ["sseenwneess"])
  tab.back()
  expect listed(tab) == ["Scoop! {six_frogs}", "Misprint {eight_frogs}"]
}
