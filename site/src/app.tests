import test_tabs { css, open_tab }
import ./helpers { prompt, rumor, walk }

with test_tabs

test "the sentence changes at each doorstep, and changes back when the line is cut" {
  tab = open_tab("/")
  expect tab.texts(css(".wanted .headline")) == ["Four geese carried two vicars at the market"]
  expect rumor(tab) == "One vicar carried two hares at the market"
  tab.click("the Baker")
  expect rumor(tab) == "Two vicars carried four hares at the market"
  tab.click("the Widow")
  expect rumor(tab) == "Four hares carried two vicars at the market"
  walk(tab, ["the Baker", "the Baker"])
  expect rumor(tab) == "Two vicars carried four hares at the market"
}

test "a house that the line has fenced off can't be reached" {
  tab = open_tab("/")
  walk(tab, ["the Twins", "corner C3", "the Baker"])
  expect tab.is_visible("Your own line or someone's door is in the way.")
  expect rumor(tab) == "One vicar carried two geese at the market"
}

test "the picture shows who did it to whom, and how many of each" {
  tab = open_tab("/")
  expect tab.count(css(".latest .doers .is-vicar")) == 1
  expect tab.count(css(".latest .others .is-hare")) == 2
  walk(tab, ["the Baker", "the Widow", "the Twins"])
  expect tab.count(css(".latest .doers .is-goose")) == 4
  expect tab.count(css(".latest .others .is-vicar")) == 2
  expect tab.count(css(".latest .deed-carried .at-market")) == 1
}

test "the headline's red words are the ones that the rumor lacks" {
  tab = open_tab("/")
  expect tab.texts(css(".wanted mark")) == ["Four", "geese", "vicars"]
  walk(tab, ["the Baker", "the Widow"])
  expect tab.texts(css(".wanted mark")) == ["geese"]
  tab.click("the Twins")
  expect tab.count(css(".wanted mark")) == 0
  expect prompt(tab) == "That's the story! Now get it to the Gazette unspoiled."
}

test "the strip has the fact, each retelling in route order, and the front page" {
  tab = open_tab("/")
  walk(tab, ["corner A3", "the Widow", "corner C3", "the Twins", "the Baker"])
  expect tab.is_visible("To be continued…")

  // The map lists its doorsteps from the top: baker, twins, widow.
  expect tab.texts(css(".turn")) == ["3", "2", "1"]
  tab.click("the Gazette")
  expect tab.texts(css(".journey .speaker b"))
    == ["The dull fact", "1. The Widow", "2. The Twins", "3. The Baker"]
  expect tab.texts(css(".journey .speech")) == [
    "One vicar carried two hares at the market",
    "Two hares carried one vicar at the market",
    "Two geese carried one vicar at the market",
    "Four geese carried two vicars at the market",
  ]
  expect tab.texts(css(".journey mark")) == ["Two", "hares", "one", "vicar", "geese", "Four", "two"]
  expect tab.count(css(".journey .panel .is-goose")) == 6
  expect tab.texts(css(".journey .stamp")) == ["Scoop!"]
}

test "the Gazette prints whatever arrives, and a misprint can be taken back" {
  tab = open_tab("/")
  walk(tab, ["the Twins", "the Gazette"])
  expect tab.texts(css(".journey .headline")) == ["One vicar carried two geese at the market"]
  expect tab.texts(css(".journey .stamp")) == ["Misprint"]
  expect prompt(tab).starts_with("Misprint! They ran “One vicar carried two geese at the market.”")
  expect prompt(tab).ends_with("” Tap a corner of your line to back up.")
  tab.click("the Baker")
  expect prompt(tab) == "The Gazette is the last door. Back up to try another way."
  tab.click("Undo")
  expect tab.count(css(".stamp")) == 0 and rumor(tab) == "One vicar carried two geese at the market"
  tab.click("Start over")
  expect rumor(tab) == "One vicar carried two hares at the market"
  expect tab.is_disabled("Undo") and tab.is_disabled("Start over")
}

test "the page says when the line has shut itself in" {
  tab = open_tab("/")
  walk(tab, ["corner B2", "the Baker"])
  expect prompt(tab) == "The headline's red words are still missing from the rumor."
  tab.click("corner A1")
  expect prompt(tab) == "You're cut off from the Gazette. Tap a corner of your line to back up."
}

test "the cards state each habit, and follow the rumor" {
  tab = open_tab("/")
  expect tab.texts(css(".cast .habit")) == [
    "Doubles every number.",
    "Swaps who did what to whom.",
    "Turn any animal into the next bigger one.",
  ]
  expect tab.texts(css(".crib"))
    == ["snail → frog → hare → goose → fox → hog → bear → moose → ox → whale → mega-whale"]
  expect tab.texts(css(".crib mark")) == ["hare"]
  tab.click("the Twins")
  expect tab.texts(css(".crib mark")) == ["goose"]
  expect tab.texts(css(".cast .told b")) == ["The Twins"]
}

test "the page opens with its masthead in view" {
  tab = open_tab("/?village=tale-10")
  expect tab.bounding_box(css("h1")).y >= 0.0
}

test "the help keeps the keys to itself" {
  tab = open_tab("/")
  tab.click("How to play")
  tab.press("right")
  tab.click("Got it")
  expect tab.count(css("dialog")) == 0 and tab.is_disabled("Undo")
}

test "on a phone the village stands upright, and the arrows still go the way they point" {
  tab = open_tab("/")
  tab.resize(360, 740)
  for key in ["down", "down"] { tab.press(key) }
  expect rumor(tab) == "One vicar carried two geese at the market"
  expect tab.bounding_box("the Twins").y > tab.bounding_box("the well").y + 100.0
}

test "the longest story fits a phone, and doesn't move the map" {
  tab = open_tab("/?village=tale-10")
  tab.resize(360, 740)
  before = tab.bounding_box(css(".map"))
  for key in "left left down down down right right up left up right right down down".words() {
    tab.press(key)
  }

  tab.press("down")
  expect rumor(tab) == "Six tipsy moose in top hats married two kings on the moon"
  expect tab.bounding_box(css(".map")) == before
  expect not tab.overflows_horizontally(css("html"))
}

test "the sound stays off once it's been turned off" {
  tab = open_tab("/")
  expect tab.attribute("Sound", "aria-pressed") == "true"
  tab.click("Sound")
  tab.reload()
  expect tab.attribute("Sound", "aria-pressed") == "false"
}
