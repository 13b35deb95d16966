import test_tabs { BrowserTab, css, open_blank_tab, open_tab, wait }
import ./app { rumor }
import ./game { steer }
import ./map { Key }
import ./masthead { title }
import ./prompts { spot_name }
import ./sound { FakeSpeaker }
import ./speaker { Speaker }
import ./tales

with test_tabs

test "wins that an earlier visit saved still count, and aren't saved twice" {
  tab = open_blank_tab()
  tab.store(:local, "progress", `{"won":["tale-1","daily-2027-01-08","tale-3"]}`)
  tab.visit("/?village=tale-1")
  expect tab.texts(css("nav .won")) == ["1", "3"]
  steer(tab, tales.all[0].directions)
  expect tab.texts(css(".journey .stamp")) == ["Scoop!"]
  expect tab.stored(:local, "progress") == `{"won":["tale-1","daily-2027-01-08","tale-3"]}`
}

// Whether the title shows a tick, which a screen reader has to agree with.
pub fn has_tick(tab: BrowserTab) -> Bool {
  is_drawn = tab.count(css(".board > h2.won")) == 1
  expect tab.name_of(css(".board > h2")) == title(tab) + (if is_drawn { " (won)" } else { "" })
  is_drawn
}

test "a title has a tick just when that village's win was saved" {
  won = ["tale-3", "daily-2027-01-08", "hamlet-3"]
  unwon = ["tale-1", "daily-2027-01-07", "village-20270108", "hamlet-30", "village-3"]
  tab = open_blank_tab()
  tab.store(:local, "progress", `{"won":["tale-3","daily-2027-01-08","hamlet-3"]}`)
  for id in won[..] + unwon {
    tab.visit("/?village={id}")
    expect has_tick(tab) == won.has(id)
  }
}

test "a won hamlet keeps its tick, and doesn't share it with another of the same name"
    with Speaker = FakeSpeaker {} {
  tab = open_tab("/?village=hamlet-3")
  steer(tab, "nneees")
  expect tab.texts(css(".journey .headline")) == ["Two kings carried four whales at the market"]
  tab.click("Start over")
  tab.reload()
  expect title(tab) == "The hamlet of Upper Earshot" and has_tick(tab)
  tab.visit("/?village=hamlet-59")
  expect title(tab) == "The hamlet of Upper Earshot" and not has_tick(tab)
  expect tab.is_disabled("Undo")
}

test "a win in every kind of village is remembered without its line" with Speaker = FakeSpeaker {} {
  set_time_limit(120s)
  id = each("tale-2", "daily-2027-01-07", "hamlet--1", "village-33", "town-0")
  solution = (Edition.from_id(id) else panic("the link isn't read")).puzzle().solution
  (tab, onlooker) = (open_tab("/?village={id}"), open_tab("/?village={id}"))
  for spot in solution.spots[1..] {
    expect not has_tick(tab)
    tab.press_in(spot_name(solution.village, spot), "enter")
  }

  expect has_tick(tab) and has_tick(onlooker)
  tab.press("r")
  tab.reload()
  expect has_tick(tab) and tab.is_disabled("Undo")
}

test "a misprint earns no tick" with Speaker = FakeSpeaker {} {
  tab = open_tab("/")
  steer(tab, "eee")
  expect tab.texts(css(".journey .stamp")) == ["Misprint"] and not has_tick(tab)
}

test "two tabs that are played side by side keep each other's wins" {
  (one, other) = (open_tab("/?village=tale-1"), open_tab("/?village=tale-2"))
  steer(one, "nessen")
  steer(other, "sseennes")
  steer(one, "e")
  steer(other, "s")
  for tab in [one, other] {
    tab.reload()
    expect tab.texts(css("nav .won")) == ["1", "2"]
  }
}

test "a half-drawn route is still there after a reload, and can be taken back" {
  tab = open_tab("/")
  steer(tab, "ness")
  tab.reload()
  expect rumor(tab) == "Four hares carried two vicars at the market"
  tab.press("backspace")
  expect rumor(tab) == "Two vicars carried four hares at the market"
}

test "the player's own winning comic can be read again, but doesn't open by itself" {
  tab = open_tab("/?village=tale-1")
  steer(tab, "sennese")
  wait(1s)
  tab.click("Next tale")
  tab.back()
  wait(2s)
  expect tab.texts(css(".journey .stamp")) == ["Scoop!"] and tab.count(css("dialog")) == 0
  tab.click("Read all about it")
  expect tab.texts(css("dialog .speaker b"))
    == ["The dull fact", "1. The Widow", "2. The Baker", "3. The Twins"]
}

type Interruption = reload | other_village | other_tab

test "whatever interrupts a game, the route is as the player left it"
    with Speaker = FakeSpeaker {} {
  tab = open_tab("/?village=tale-2")
  steer(tab, "se")
  tab.press(Key.all[each(0..Key.all.size)].name)
  line = tab.attribute(css(".route"), "d")

  // This tale's well is at the same corner, so a route through it would fit the other.
  elsewhere = "/?village=tale-3"
  match Interruption.all[each(0..Interruption.all.size)] {
    :reload => tab.reload()
    :other_village => {
      tab.visit(elsewhere)
      steer(tab, "e")
      tab.back()
    }
    :other_tab => {
      steer(open_tab(elsewhere), "e")
      tab.reload()
    }
  }

  expect tab.attribute(css(".route"), "d") == line
}

test "a saved route that was tampered with stops where it breaks the rules" {
  tab = open_blank_tab()
  corners = [(0, 1), (0, 0), (1, 0), (1, 2), (2, 1), (3, 1)]
  spots = corners.map(((column, row)) => "\{\"column\":{column},\"row\":{row}}")
  tab.store(:local, "route-tale-1", "[{spots.join(",")}]")
  tab.visit("/")
  expect rumor(tab) == "Two vicars carried four hares at the market"
  expect tab.count(css("nav .won")) == 0

  far_away = `[{"column":0,"row":1},{"column":-9223372036854775808,"row":1}]`
  tab.store(:local, "route-tale-1", each("[]", "nonsense", `[{},{}]`, far_away))
  tab.reload()
  expect tab.is_disabled("Undo")
}
