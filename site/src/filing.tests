import test_tabs { css, open_tab }
import ./helpers { FakeSpeaker, desktop, has_tick, listed, open_page, play, steer, tally }
import ./samples { along }
import ./speaker { Speaker }

with test_tabs, Speaker = FakeSpeaker {}

const geese = "Misprint One vicar carried two geese at the market"
const hares = "Misprint Two hares carried one vicar at the market"
const vicars = "Misprint Two vicars carried four hares at the market"

test "a finished line that was saved before there were back issues is filed" {
  tab = open_page("/", saved: [("route-tale-1", json.encode(along("eee")))])
  tab.press("r")
  tab.reload()
  expect listed(tab) == [geese]
}

test "back issues stay in their own village, even if their routes would fit another" {
  tab = open_tab("/?village=tale-2")
  steer(tab, "eeess")
  tab.click("No. 3: The Second Post")
  expect tally(tab) == "0 of 9"
  tab.reload()
  expect tally(tab) == "0 of 9"
  tab.back()
  expect tally(tab) == "1 of 7"
}

test "two tabs keep both their finds, and a damaged issue is dropped alone" {
  set_time_limit(120s)
  (one, other) = (open_tab("/"), open_tab("/"))
  steer(one, "eee")
  steer(other, "seeen")
  expect tally(one) == "2 of 7" and tally(other) == "2 of 7"
  for tab in [one, other] {
    tab.reload()
    expect tally(tab) == "2 of 7" and listed(tab) == [geese, hares]
  }

  one.press("r")
  saved = one.stored(:local, "issues-tale-1") else panic("nothing was saved")
  damage = each("", "null,", `{"column":"x"},`, `{"column":-9223372036854775808,"row":1},`, `"]{`)
  one.store(:local, "issues-tale-1", saved.replace(`{"column":1,"row":1},`, damage))
  one.reload()
  expect tally(one) == "1 of 7" and listed(one) == [hares]
}

test "a tab that didn't hear of another's find doesn't save over it" {
  tab = open_tab("/")
  tab.store(:local, "issues-tale-1", "[{json.encode(along("eee"))}]", is_heard: false)
  play(tab, ["seeen"])
  tab.reload()
  expect listed(tab) == [geese, hares]
}

test "a find that another tab saves over at the same moment is saved again" {
  tab = open_tab("/")
  play(tab, ["eee"])
  tab.store(:local, "issues-tale-1", "[{json.encode(along("seeen"))}]")
  tab.reload()
  expect listed(tab) == [geese, hares]
}

test "a browser that can't save still collects, and saves them all once it can" {
  tab = open_tab("/")
  tab.set_storage_full(true)
  play(tab, ["eee", "seeen"])
  expect listed(tab) == [geese, hares]

  tab.set_storage_full(false)
  play(tab, ["e"])
  expect tab.texts(css(".unsaved")) == ["This browser can't save your back issues."]
  has_other_tab = each(false, true)
  if has_other_tab { play(open_tab("/"), ["neees"]) }
  play(tab, ["eee"])
  expect tab.count(css(".unsaved")) == 0
  tab.reload()
  expected: List<Text> = if has_other_tab { [geese, hares, vicars] } else { [geese, hares] }
  expect listed(tab) == expected
}

test "clearing the site's data takes an open tab's tick at once, but its back issues on a reload" {
  tab = open_page("/?village=tale-1", window: desktop)
  play(tab, ["nessene"])
  expect has_tick(tab) and tally(tab) == "1 of 7" and tab.is_enabled("Redo")
  for key in tab.stored_keys(:local) { tab.store(:local, key, none) }
  expect not has_tick(tab) and tally(tab) == "1 of 7"
  tab.reload()
  expect tally(tab) == "0 of 7" and tab.is_disabled("Redo")
}
