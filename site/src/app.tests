import test_tabs { BrowserTab, css, open_tab }

with test_tabs

fn walk(tab: BrowserTab, stops: [Str]) {
  for stop in stops { tab.click(stop) }
}

fn rumor(tab: BrowserTab) -> Text { tab.texts(css(".rumor")).join("|") }

test "the sentence changes at each doorstep, and changes back when the line is cut" {
  tab = open_tab("/")
  expect tab.texts(css(".wanted")) == ["Four geese carried two vicars at the market"]
  expect rumor(tab) == "One vicar carried two hares at the market"
  tab.click("the Baker")
  expect rumor(tab) == "Two vicars carried four hares at the market"
  tab.click("the Widow")
  expect rumor(tab) == "Four hares carried two vicars at the market"
  walk(tab, ["the Baker", "the Baker"])
  expect rumor(tab) == "Two vicars carried four hares at the market"
}

test "a house that the line has fenced off can't be reached" {
  tab = open_tab("/")
  walk(tab, ["the Twins", "corner C3", "the Baker"])
  expect tab.is_visible("Your own line or someone's door is in the way.")
  expect rumor(tab) == "One vicar carried two geese at the market"
}

test "the picture shows who did it to whom, and how many of each" {
  tab = open_tab("/")
  expect tab.count(css(".latest .doers .is-vicar")) == 1
  expect tab.count(css(".latest .others .is-hare")) == 2
  walk(tab, ["the Baker", "the Widow", "the Twins"])
  expect tab.count(css(".latest .doers .is-goose")) == 4
  expect tab.count(css(".latest .others .is-vicar")) == 2
  expect tab.count(css(".latest .deed-carried .at-market")) == 1
}
