import test_tabs { BrowserTab, css, open_tab, wait }
import ./helpers {
  FakeSpeaker, desktop, front_page, last_tale_stories, line, listed, open_last_tale, open_list,
  open_page, play, prompt, read_issue, steer, tally,
}
import ./speaker { Speaker }
import ./wording { sentence }

with test_tabs, Speaker = FakeSpeaker {}

fn speakers(tab: BrowserTab) -> List<Text> { tab.texts(css(".comic .speaker b")) }

test "a village has no back issues at first, and gives none away" {
  tab = open_tab("/")
  tab.click("Back issues (0 of 7)")
  expect tab.texts(css("dialog"))
    == ["Back issues 0 of 7. Each story that reaches the Gazette is filed here. Close"]
  expect tab.count(css("dialog .scene")) == 0
}

test "each story is listed once, with its picture and stamp, in the order first found" {
  tab = open_tab("/?village=tale-1")
  play(tab, ["seenwnees", "eee", "nessene", "sennese"])
  tab.reload()
  expect tally(tab) == "2 of 7"
  expect listed(tab) == [
    "Scoop! Four geese carried two vicars at the market",
    "Misprint One vicar carried two geese at the market",
  ]
  open_list(tab)
  expect tab.count(css(".back-issues li:first-child .doers .is-goose")) == 4
  expect tab.count(css(".back-issues li:last-child .others .is-goose")) == 2
}

test "a winning comic waits until the back issues are closed" {
  tab = open_tab("/")
  steer(tab, "nessene")
  open_list(tab)
  wait(2s)
  expect not tab.is_visible("Stop the presses!")
  tab.click("Close")
  expect tab.is_visible("Stop the presses!")
}

test "a front page opens the comic of its shortest route, and the keys leave the line alone" {
  tab = open_tab("/?village=tale-1")
  play(tab, ["seenwnees", "eee", "nessene", "sennese"])
  tab.reload()
  at_well = line(tab)
  open_list(tab)
  expect tab.is_focused(front_page(1))
  tab.press("enter")
  expect speakers(tab) == ["The dull fact", "1. The Baker", "2. The Widow", "3. The Twins"]
  expect tab.texts(css(".comic .stamp")) == ["Scoop!"] and tab.is_focused("Back to the list")
  for key in ["enter", "tab", "enter"] { tab.press(key) }
  expect speakers(tab) == ["The dull fact", "1. The Twins"]
  expect tab.texts(css(".comic header p"))
    == ["No. 1: Pass It On. It took 1 doorstep, and nobody thinks they lied."]
  expect tab.texts(css(".comic .headline")) == ["One vicar carried two geese at the market"]
  expect tab.texts(css(".comic .stamp")) == ["Misprint"]

  // First in the comic, and then in the list.
  for next_focus in [front_page(2), "Back issues (2 of 7)"] {
    for key in ["up", "down", "left", "right", "r", "y"] {
      tab.press(key)
      expect line(tab) == at_well
    }

    tab.press("escape")
    expect tab.is_focused(next_focus)
  }

  tab.press("y")
  expect tab.texts(css(".journey .speaker b"))
    == ["The dull fact", "1. The Widow", "2. The Baker", "3. The Twins"]
}

test "reading a back issue changes neither the line, nor Redo, nor a hint" {
  tab = open_tab("/")
  steer(tab, "eee")
  whole = line(tab)
  for key in ["backspace", "h"] { tab.press(key) }
  before = (line(tab), prompt(tab), tab.attribute(css(".hint-lane"), "d"))
  read_issue(tab, 1)
  for (heading, way_out) in [(".comic h2", "Back to the list"), (".back-issues h2", "Close")] {
    tab.click(css(heading))
    for key in ["left", "backspace", "r", "h"] { tab.press(key) }
    tab.click(way_out)
  }

  expect (line(tab), prompt(tab), tab.attribute(css(".hint-lane"), "d")) == before
  tab.press("y")
  expect line(tab) == whole
}

test "the keys still leave the line alone after a dare's notice is dismissed" {
  tab = open_tab("/")
  steer(tab, "eee")
  whole = line(tab)
  read_issue(tab, 1)
  tab.click("Dare a friend")
  tab.tap(css(".toast button"))
  for key in ["left", "r"] { tab.press(key) }
  expect line(tab) == whole and tab.is_visible("Back to the list")
}

test "the dull fact is filed, and can be printed but not dared" {
  tab = open_tab("/?village=hamlet-3")
  steer(tab, "eeen")
  expect tally(tab) == "1 of 8"
  expect listed(tab) == ["Misprint One mayor carried two snails at the market"]
  read_issue(tab, 1)
  expect speakers(tab) == ["The dull fact"] and tab.count(css(".comic .front-page")) == 1
  expect tab.texts(css(".comic footer > *")) == ["Back to the list", "Print"]
}

test "the comic of a route that passes nobody says that every word is true" {
  tab = open_page("/?village=hamlet-3", window: desktop)
  steer(tab, "eeen")
  read_issue(tab, 1)
  expect tab.texts(css(".comic header p"))
    == ["The hamlet of Upper Earshot. It passed nobody's door, so every word is true."]
}

test "only the back issue's comic is printed" {
  tab = open_tab("/")
  play(tab, ["seeen", "eee"])
  read_issue(tab, 2)
  tab.set_printing(true)
  expect tab.bounding_boxes(css(".panel")).size == 2
  expect tab.texts(css(".headline")) == ["One vicar carried two geese at the market"]
  expect tab.texts(css("h1, h2, button")) == ["From the back issues"]
}

test "the list says that they've all been printed just when they have" {
  set_time_limit(120s)
  filed = each(188, 189)
  tab = open_last_tale(filed)
  tab.click("Back issues ({filed} of 189)")
  expect tab.count(css(".back-issues .scene")) == filed
  expect (tab.texts(css(".tally")) == ["You've printed them all!"]) == (filed == 189)
}

fn expect_to_fit_phone(tab: BrowserTab) {
  wait(1s)
  expect not tab.overflows_horizontally(css("html, dialog, .headline"))
  for box in tab.bounding_boxes(css("dialog, .tools button, footer > *")) {
    expect box.x >= 0.0 and box.x + box.width <= 320.0
  }
}

test "on a phone, the last of 189 front pages can be reached, read and dared" {
  set_time_limit(120s)
  headline = sentence(last_tale_stories.keys()[188])
  tab = open_last_tale(189)
  tab.resize(320, 640)
  expect_to_fit_phone(tab)
  open_list(tab)
  expect_to_fit_phone(tab)
  tab.press_in("Close", "shift+tab")
  expect tab.is_focused(front_page(189))

  // A test can't measure how far the list scrolls. It reads the headlines without their capitals,
  // which shortens the list for a moment and scrolls it back.
  tab.tap(front_page(189))
  expect_to_fit_phone(tab)
  expect tab.texts(css(".comic .headline")) == [headline]
  tab.tap("Dare a friend")
  query = tab.copied()?.cut_last('?').1 else panic("no link was copied")
  tab.visit("/?{query}")
  expect tab.texts(css(".wanted .headline")) == [headline]
  expect_to_fit_phone(tab)
}
