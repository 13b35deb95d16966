import test_tabs { css, open_tab, wait }
import ./helpers { prompt, steer }
import ./tales

with test_tabs

test "all ten tales can be played through, one after another" {
  set_time_limit(120s)
  tab = open_tab("/")
  for i, tale in tales.all {
    steer(tab, tale.directions)
    wait(1s)
    expect tab.texts(css("dialog .speech")).last() == tab.texts(css(".wanted .headline")).first()
    expect tab.count(css("nav .won")) == i + 1
    expect tab.count(css(".cheer")) == (if i == 9 { 1 } else { 0 })
    tab.click(if i == 9 { "Another village" } else { "Next tale" })
  }

  expect tab.address().starts_with("/?village=village-")
}

test "hats and drink show on the right party" {
  tab = open_tab("/?village=tale-10")
  steer(tab, "neene")
  expect tab.texts(css(".latest .speech"))
    == ["One mayor in a top hat carried three tipsy hares at the market"]
  expect tab.count(css(".latest .doers .top-hat")) == 1 and tab.count(css(".latest .top-hat")) == 1
  expect tab.count(css(".latest .others .tipsy")) == 3 and tab.count(css(".latest .tipsy")) == 3
  expect tab.count(css(".wanted .doers .is-moose")) == 6
  expect tab.count(css(".wanted .others .is-king")) == 2
  expect tab.count(css(".wanted .deed-married .at-moon")) == 1
}

test "a villager with nothing to change still gets a turn and a panel" {
  tab = open_tab("/?village=tale-9")
  steer(tab, "ssseeenenn")
  expect tab.texts(css(".latest .speaker")) == ["3. The Matchmaker “Quite so. Nothing to add.”"]
  expect tab.texts(css(".journey .speech"))[1..] == [
    "One vicar married two snails by the pond",
    "One vicar married two snails on the moon",
    "One vicar married two snails on the moon",
  ]
}

test "the cards list every word that a habit works through" {
  tab = open_tab("/?village=tale-9")
  expect tab.texts(css(".crib"))[1..] == [
    "snail ⇄ whale, frog ⇄ hog, hare ⇄ bear, goose ⇄ moose, fox ⇄ ox",
    "pickled ⇄ tickled, mugged ⇄ hugged, missed ⇄ kissed, watched ⇄ hatched, carried ⇄ married",
    "pickled → mugged → missed → watched → carried → tickled → hatched → hugged → kissed → married",
  ]
}

test "a right story isn't sent on when every way to the Gazette would spoil it" {
  tab = open_tab("/?village=tale-4")
  steer(tab, "neness")
  expect tab.count(css(".wanted mark")) == 0
  expect prompt(tab)
    == "That's the story, but every way on to the Gazette would spoil it. Back up and try another."
}

test "a closed lane is neither drawn nor walked" {
  tab = open_tab("/?village=tale-2")
  lanes = tab.attribute(css(".lane"), "d") else panic("no lanes are drawn")

  // A full grid of 4 by 3 has 17 lanes.
  expect lanes.bytes.count(byte => byte == 'M') == 16
  steer(tab, "ess")
  expect prompt(tab) == "No lane runs that way."
}

test "a click on a house goes to its doorstep, and lights its windows" {
  tab = open_tab("/")
  tab.click(css(".house-name", text: "Widow"))
  expect tab.texts(css(".latest .speaker b")) == ["1. The Widow"]
  expect tab.texts(css(".lit .house-name")) == ["Widow"]
}

test "nothing breaks under random use" {
  set_time_limit(120s)
  open_tab("/").run_random_steps(60)
}
