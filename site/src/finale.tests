import test_tabs { BrowserTab, css, open_tab, wait }
import ./generator { Scale }
import ./helpers {
  FakeSpeaker, desktop, expect_random_village, follow_hint, open_page, prompt, rumor, steer, title,
  tune_lengths, walk,
}
import ./prompts { spot_name }
import ./samples { edition_named }
import ./speaker { Speaker }

with test_tabs

fn win_first_tale() -> BrowserTab {
  tab = open_tab("/")
  walk(tab, ["the Baker", "the Widow", "the Twins", "the Gazette"])
  tab
}

test "a win shows the comic of the player's own route, and leads on to the next tale" {
  tab = open_tab("/")
  walk(tab, ["corner A3", "the Widow", "the Baker", "the Twins", "the Gazette"])
  wait(1s)
  expect tab.texts(css("dialog .speech")) == [
    "One vicar carried two hares at the market",
    "Two hares carried one vicar at the market",
    "Four hares carried two vicars at the market",
    "Four geese carried two vicars at the market",
  ]
  expect tab.has_text(css("dialog header"), "It took 3 doorsteps")
  tab.click("Next tale")
  expect tab.count(css("dialog")) == 0
  expect rumor(tab) == "Six hogs watched one farmer behind the barn"
  expect tab.texts(css("nav .won")) == ["1"]
}

test "“Next tale” goes by number, even to a won tale, and after the last to the first that's unwon"
    with Speaker = FakeSpeaker {} {
  tab = open_page("/", window: desktop, saved: [("progress", `{"won":["tale-2","tale-4"]}`)])
  steer(tab, "nessene")
  wait(1s)
  tab.click("Next tale")
  expect title(tab) == "No. 2: Don't Tell the Widow"
  tab.click("No. 10: Hold the Front Page")
  steer(tab, "nneeesswnwsseeen")
  wait(1s)
  tab.click("Next tale")
  expect title(tab) == "No. 3: The Second Post"
}

test "the comic stays closed until it's asked for again" {
  tab = win_first_tale()
  wait(1s)
  tab.press("escape")
  wait(2s)
  expect tab.count(css("dialog")) == 0
  tab.click("Read all about it")
  expect tab.count(css("dialog")) == 1
}

test "a click on the Gazette doesn't bring back a comic that was closed" {
  tab = win_first_tale()
  wait(1s)
  walk(tab, ["Close", "the Gazette"])
  wait(2s)
  expect tab.count(css("dialog")) == 0
}

test "a win is celebrated once, whatever is pressed, until the player wins afresh"
    with Speaker = FakeSpeaker {} {
  set_time_limit(120s)
  tab = win_first_tale()
  wait(1s)
  tab.click("Close")

  // These are all the corners that don't cut the line back.
  for target in ["the Gazette", "corner A3", "corner C1", "corner D1", "corner D3"] {
    tab.click(target)
    tab.tap(target)
    tab.press_in(target, "enter")
    wait(1s)
    expect tab.count(css("dialog")) == 0 and tune_lengths() == [4, 4, 4, 5]
  }

  walk(tab, ["Undo", "the Gazette"])
  wait(1s)
  expect tab.count(css("dialog")) == 1 and tune_lengths() == [4, 4, 4, 5, 5]
}

test "a win that's undone at once shows no comic" {
  tab = win_first_tale()
  tab.click("Undo")
  wait(2s)
  expect tab.count(css("dialog")) == 0
}

test "the keys can't change the route behind a winning comic" {
  tab = win_first_tale()
  wait(1s)
  for key in ["left", "backspace", "r"] { tab.press(key) }
  expect tab.count(css("dialog .speech")) == 4
  tab.click("Close")
  expect tab.texts(css(".journey .stamp")) == ["Scoop!"]
}

test "a random or a daily village can be won, and its dare leads a friend to the same puzzle" {
  (id, next_scale) = each(("hamlet-0", "hamlet"), ("daily-2027-01-08", "village"))
  solution = edition_named(id).puzzle().solution
  tab = open_tab("/?village={id}")
  for spot in solution.spots[1..] { tab.press_in(spot_name(solution.village, spot), "enter") }
  wait(1s)
  tab.click("Dare a friend")
  expect (tab.copied() else "").ends_with("/?village={id}")
  expect tab.count(css("nav .won")) == 0
  tab.click("Another village")
  expect tab.address().starts_with("/?village={next_scale}-")
}

fn win_by_hints(tab: BrowserTab) {
  while not prompt(tab).starts_with("Scoop!") { follow_hint(tab) }
  wait(1s)
}

test "“Another village” keeps the size, or follows the Daily with six, and the order matters there"
    with Speaker = FakeSpeaker {} {
  set_time_limit(120s)
  (choices, scale) = each(
    ("Random, A town of 8 gossips", Scale.town),
    ("Random, A hamlet of 4 gossips", Scale.hamlet),
    ("Daily", Scale.village),
  )
  tab = open_tab("/")
  for choice in choices.split_text(", ") { tab.click(choice) }

  // The order could matter in one village by chance.
  for _ in 0..3 {
    won = tab.address()
    win_by_hints(tab)
    tab.click("Another village")
    expect tab.address() != won
    expect_random_village(tab, scale)
  }
}

test "a dare has both ends of the story, and a link" {
  tab = win_first_tale()
  wait(1s)
  tab.click("Dare a friend")
  dare = tab.copied() else panic("nothing was copied")
  expect dare.lines()[0] == "It left the well as “One vicar carried two hares at the market.”"
  expect dare.lines()[1] == "It arrived as “Four geese carried two vicars at the market.”"
  expect dare.ends_with("/?village=tale-1")
}

test "only the comic is printed" {
  tab = win_first_tale()
  wait(1s)
  tab.set_printing(true)
  expect tab.bounding_boxes(css(".panel")).size == 4
}
